// What a worker leaves behind when it stops because it can't save.
import server/scenarios { Peers, main_host, remove_file, set_disk_fault, wait, write_file }
import /src/main { in_studio }
import /src/samples { correction, mark, review_file, said }
import ./helpers/disk_changes { FolderLoss }
import ./helpers/fake_portal { FakePortal }
import ./helpers/game_files { many_names, published, write_lines, write_review }
import ./helpers/starts {
  a_moment, a_while, start_and_order, start_and_publish, start_worker, with_reviews,
}

with Peers = FakePortal {}

test "a worker that can't save an order stops without sending it" with scenarios {
  in_studio(() => {
    write_lines("gate", ["Hej"])
    worker = start_worker()
    wait(a_moment)
    set_disk_fault(:error)
    wait(a_while)
    expect worker.exit_code() == 1 and Peers.orders.is_empty()
  })
}

test "an edit withdraws a translation even if there's no room to record it" with scenarios {
  in_studio(() => {
    write_lines("inn", ["Hej", "Öl"])
    write_lines("gate", ["Hej", "Halt"])
    worker = start_and_order()
    Peers.deliver_all()
    wait(a_moment)
    for name in ["gate", "inn"] { write_lines(name, ["Hej", "Nej"]) }
    set_disk_fault(:full)
    wait(a_moment)
    expect worker.exit_code() == 1
    for name in ["gate", "inn"] {
      expect published("de", name) is none and published("fr", name) is none
    }

    set_disk_fault(:ok)
    _ = start_worker()
    wait(a_moment)
    expect published("de", "gate") == "de:Hej / -"
  })
}

test "on a full disk, an edit to many conversations withdraws them all" with scenarios {
  in_studio(() => {
    _ = start_and_publish(many_names())
    for name in many_names() { write_lines(name, ["Nej"]) }
    set_disk_fault(:full)
    wait(a_moment)
    for name in many_names() { expect published("de", name) is none }
  })
}

test "however a save fails, just the edited conversations are withdrawn" with scenarios {
  set_time_limit(120s)
  in_studio(() => {
    change = each("reworded", "removed", "broken")
    worker = start_and_publish(many_names() + ["gate"])
    for name in many_names() {
      match change {
        "reworded" => write_lines(name, ["Nej"])
        "removed" => remove_file("dialogue/{name}.json")
        else => write_file("dialogue/{name}.json", "")
      }
    }

    set_disk_fault(each(:full, :error))
    wait(a_moment)
    expect worker.exit_code() == 1
    for language in ["de", "fr"] {
      for name in many_names() { expect published(language, name) is none }
      expect published(language, "gate") == "{language}:Hej"
    }
  })
}

test "a review doesn't bring back what was withdrawn for an edit that couldn't be saved"
    with scenarios {
  in_studio(() => {
    _ = start_and_publish(["gate"], with_reviews, german: "Halo")
    write_lines("gate", ["Nej"])
    set_disk_fault(:full)
    wait(a_moment)
    set_disk_fault(:ok)

    FolderLoss.renamed.begin()
    write_review("1", [correction("Hallo")])
    expect start_and_order(with_reviews).exit_code() is none and published("de", "gate") is none
  })
}

test "if a mark can't be saved, just the marked and the edited files are withdrawn" with scenarios {
  in_studio(() => {
    write_lines("inn", ["Öl"])
    write_lines("mill", ["Mjöl"])
    worker = start_and_publish(["gate"], with_reviews, german: "Halo")
    write_lines("inn", ["Mjöd"])
    write_file("reviews/de/1.json", review_file([(said("Hej").source, mark("Halo"))]))
    set_disk_fault(each(:full, :error))
    wait(a_moment)
    expect worker.exit_code() == 1
    expect published("de", "gate") is none and published("fr", "gate") == "Salut"
    expect published("fr", "inn") is none and published("de", "mill") == "Halo"

    set_disk_fault(:ok)
    _ = start_and_order(with_reviews)
    expect published("de", "gate") == "-"
  })
}

test "the last look of a worker that can't save a review removes nothing if the folder goes"
    with scenarios {
  in_studio(() => {
    loss = each(FolderLoss.all)
    write_lines("inn", ["Öl"])
    worker = start_and_publish(["gate"], with_reviews, german: "Halo")
    write_file("reviews/de/1.json", review_file([(said("Mjöd").source, mark("Met"))]))
    set_disk_fault(:full)
    expect main_host().edit_disk(disk => disk.stall("dialogue/gate.json"))
    wait(2s)
    loss.begin()
    _ = main_host().edit_disk(disk => disk.stall(none))
    wait(a_moment)
    expect worker.exit_code() == 1
    expect published("de", "gate") == "Halo" and published("de", "inn") == "Halo"
  })
}
