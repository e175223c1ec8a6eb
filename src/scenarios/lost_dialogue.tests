// The dialogue folder going out of reach.
import file_details
import server/scenarios { Peers, consistently, main_host, remove_file, set_disk_fault, wait }
import /src/main { in_studio }
import /src/samples { mark }
import ./helpers/disk_changes { FolderLoss, deny }
import ./helpers/fake_portal { FakePortal }
import ./helpers/game_files { many_names, published, write_limited, write_lines, write_review }
import ./helpers/starts {
  Setup, a_moment, a_while, start_and_order, start_and_publish, start_worker, with_reviews,
}
import ./helpers/translators { hand_in }

with Peers = FakePortal {}

test "nothing is ordered or withdrawn while the writers' folder is out of reach" with scenarios {
  in_studio(() => {
    write_lines("gate", ["Hej"])
    first = start_worker()
    wait(a_moment)
    first.signal(:kill)

    FolderLoss.renamed.begin()
    second = start_worker()
    wait(a_while)
    expect second.stderr().count("listing the dialogue: ") == 1
    expect Peers.orders.is_empty() and published("de", "gate") == "-"
  })
}

test "a delivery waits if the writers' folder goes out of reach while the worker runs"
    with scenarios {
  in_studio(() => {
    write_limited("shop", 4)
    _ = start_and_order()
    FolderLoss.denied.begin()
    wait(3s)
    hand_in("Kaufen")
    FolderLoss.denied.end()
    write_limited("shop", 10)
    wait(a_moment)
    expect Peers.sent_back.is_empty() and published("de", "shop") == "Kaufen"
  })
}

test "a mark counts while the writers' folder is out of reach, even after a setback"
    with scenarios {
  in_studio(() => {
    setback = each("none", "failed write", "failed write and restart")
    worker = start_and_publish(["gate"], with_reviews, german: "Halo")
    if setback == "none" { FolderLoss.renamed.begin() } else { deny(["out/de/gate.json"]) }
    write_review("1", [mark("Halo")])
    if setback == "failed write and restart" { worker.signal(:kill) }
    if setback != "none" { FolderLoss.renamed.begin() }
    deny([])
    if setback == "failed write and restart" { _ = start_worker() }
    wait(3s)
    expect published("de", "gate") == "-" and published("fr", "gate") == "Salut"
  })
}

test "the writers' folder going out of reach in the middle of a scan removes nothing"
    with scenarios {
  in_studio(() => {
    start_and_publish(many_names()).signal(:term)
    write_lines("0", ["Nej"])
    set_disk_fault(:stalled("dialogue/2.json"))
    worker = start_worker(Setup { settle: 1h })
    wait(3s)
    FolderLoss.renamed.begin()
    set_disk_fault(:ok)

    wait(15s)
    expect published("de", "0") == "-"
    for name in many_names()[1..] { expect published("de", name) == "de:Hej" }

    FolderLoss.renamed.end()
    wait(a_moment)
    expect worker.stderr().count("has changed") == 1
  })
}

test "a file that's removed while its folder is away is withdrawn once that's back" with scenarios {
  in_studio(() => {
    write_lines("b", ["Nej"])
    remove_file("dialogue/notes.txt")
    _ = start_and_publish(["a"])
    FolderLoss.renamed.begin()
    remove_file("unmounted/a.json")
    wait(1m)
    expect published("de", "a") == "de:Hej" and published("de", "b") == "de:Nej"

    FolderLoss.renamed.end()
    wait(5s)
    expect published("de", "a") is none and published("de", "b") == "de:Nej"

    remove_file("dialogue/b.json")
    wait(5s)
    expect published("de", "b") is none
    expect consistently(a_while, () => Peers.billed_in("de") == ["Hej", "Nej"])
  })
}

test "however and whenever the writers' folder goes, no conversation is the worse for it"
    with scenarios {
  set_time_limit(120s)
  in_studio(() => {
    loss = each(FolderLoss.all)
    names: List<Text> = ["a", "b", "c", "d"]
    write_lines(".draft", ["Hej"])
    main_host().run_function(() => {
      file_details.make_symlink(".draft.json", "dialogue/e.json") catch e { panic("{e}") }
    })

    start_and_publish(names).signal(:term)
    write_lines("b", ["Nej"])
    write_lines("inn", ["Öl"])
    set_disk_fault(:stalled("dialogue/{each(names)}.json"))
    worker = start_worker(Setup { settle: 1s })
    wait(3s)
    loss.begin()
    set_disk_fault(:ok)
    wait(a_moment)
    for name in ["a", "c", "d", "e"] { expect published("de", name) == "de:Hej" }
    expect Peers.billed_in("de") == ["Hej"]

    // An edit that was seen in time isn't left half done.
    expect published("de", "b") == if worker.stderr().contains("b has") { "-" } else { "de:Hej" }
    loss.end()
    wait(a_while)
    expect Peers.billed_in("de").sorted() == ["Hej", "Nej", "Öl"]
    expect not worker.stderr().contains("reading ") and worker.stderr().count(" has changed") == 2
  })
}
