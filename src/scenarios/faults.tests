// Kills, power cuts, disk faults and lost replies, tried at each step of the work.
import server/scenarios { Peers, wait, write_file }
import /src/main { in_studio, team_file }
import /src/samples { correction, mark, review_file, said }
import ./helpers/disk_changes { rename }
import ./helpers/fake_portal { FakePortal }
import ./helpers/game_files { published, write_lines, write_review }
import ./helpers/starts {
  a_moment, a_while, start_and_order, start_and_publish, start_worker, with_reviews,
}
import ./helpers/translators { hand_in_owed, hire }

with Peers = FakePortal {}

test "whatever fails, each line is billed once and published" with scenarios {
  set_time_limit(120s)
  in_studio(() => {
    write_lines("gate", ["Hej"])
    var worker = start_and_order()
    write_lines("gate", ["Hej", "Halt"])
    wait(16s)
    Peers.deliver_all()

    // Both couriers collect one order and send the next, while the watcher publishes.
    simulate(() => wait(16s))

    worker.signal(:kill)
    worker = start_worker()
    wait(a_while)
    Peers.deliver_all()
    wait(a_moment)
    for language in ["de", "fr"] {
      expect Peers.billed_in(language) == ["Hej", "Halt"]
      expect published(language, "gate") == "{language}:Hej / {language}:Halt"
    }
  })
}

test "whatever fails, a faulty line is sent back, and a canceled one is ordered just once more"
    with scenarios {
  set_time_limit(120s)
  in_studio(() => {
    write_file("team.json", team_file.replace(`"fr"`, ""))
    write_lines("gate", ["Halt", `Hej {name}`])
    worker = start_and_order()
    Peers.deliver("de", "Halt", "de:Halt")
    Peers.deliver("de", `Hej {name}`, "de:Hej")
    is_canceled = each(false, true)
    if is_canceled {
      Peers.cancel_all()
      Peers.waive_faulty_lines()
    }

    simulate(() => wait(12s))

    worker.signal(:kill)
    _ = start_worker()
    wait(a_while)
    expect published("de", "gate") == "de:Halt / -"
    expect Peers.sent_back.is_empty() == is_canceled

    Peers.deliver_all()
    wait(a_moment)
    expect published("de", "gate") == `de:Halt / de:Hej {name}`
    expect Peers.billed_in("de") == ["Halt", `Hej {name}`]
  })
}

test "whatever fails, a mark has its line ordered once more, and a correction never"
    with scenarios {
  set_time_limit(120s)
  in_studio(() => {
    hire([("anna", 100)])
    worker = start_and_publish(["gate"], with_reviews, german: "Halo")
    write_review("old", [correction("Bier")], "Öl")
    write_lines("inn", ["Öl"])
    wait(a_while)
    write_file("reviews/de/1.json", review_file([(said("Hej").source, mark("Halo"))]))
    rename("reviews/de/old.json", "reviews/de/new.json")

    simulate(() => wait(12s))

    worker.signal(:kill)
    _ = start_and_order(with_reviews)
    expect published("de", "gate") == "-" and published("de", "inn") == "Bier"
    hand_in_owed("Hallo")
    expect published("de", "gate") == "Hallo" and Peers.billed_in("de") == ["Hej", "Hej"]
  })
}
