// Noticing the writers' edits.
import file_details
import io
import server/scenarios { Peers, consistently, main_host, remove_file, wait, write_file }
import /src/main { in_studio }
import /src/samples { conversation_file, said }
import ./helpers/disk_changes { files_in, replace_without_trace }
import ./helpers/fake_portal { FakePortal }
import ./helpers/game_files { published, write_limited, write_lines }
import ./helpers/starts { a_moment, a_while, start_and_order, start_and_publish, start_worker }
import ./helpers/translators { hand_in_owed, hire }

with Peers = FakePortal {}

test "an edit or a removal is a change, but saving again or restarting isn't" with scenarios {
  in_studio(() => {
    first = start_worker()
    for text in ["Hej", "Nej", "Nej"] {
      write_lines("gate", [text])
      wait(10s)
    }

    first.signal(:term)
    expect first.wait_for_exit(1s) == 0 and first.stderr().count("has changed") == 2

    second = start_worker()
    wait(10s)
    remove_file("dialogue/gate.json")
    wait(10s)
    expect second.stderr().count("gate has changed") == 1
  })
}

test "a broken file is reported once, and holds up no other" with scenarios {
  in_studio(() => {
    write_file("dialogue/gate.json", `{"lines": [`)
    write_lines("inn", ["Hej"])
    worker = start_worker()
    wait(20s)
    expect worker.stderr().count("reading gate: ") == 1
    expect worker.stderr().contains("inn has changed")
  })
}

test "an edit withdraws a translation, and editing back restores it for free" with scenarios {
  in_studio(() => {
    delivered = each("before the edit", "after the edit", "after the edit back")
    write_lines("gate", ["Hej"])
    _ = start_and_order()
    if delivered == "before the edit" { Peers.deliver("de", "Hej", "Hallo") }
    wait(a_moment)

    write_lines("gate", ["Nej"])
    if delivered == "after the edit" { Peers.deliver("de", "Hej", "Hallo") }
    wait(3s)
    expect consistently(a_while, () => published("de", "gate") == "-")

    write_lines("gate", ["Hej"])
    wait(a_while)
    if delivered == "after the edit back" { Peers.deliver("de", "Hej", "Hallo") }
    wait(a_moment)
    expect published("de", "gate") == "Hallo" and Peers.billed_in("de") == ["Hej", "Nej"]
  })
}

test "an edit is seen even if it keeps the file's size and modified time" with scenarios {
  in_studio(() => {
    write_lines("gate", ["Hej"])
    _ = start_and_order()
    Peers.deliver("de", "Hej", "Hallo")
    wait(a_while)
    expect published("de", "gate") == "Hallo"

    main_host().run_function(() => {
      replace_in_place("dialogue/gate.json", "Hej", "Nej") catch e { panic("{e}") }
    })

    wait(3s)
    expect published("de", "gate") == "-"
  })
}

// Edits a file and puts its time back, as `cp -p` may.
fn replace_in_place(path: Path, text: Str, replacement: Str) {
  before = io.stat(path) else panic("the file exists")
  var file = io.open_to_write(path)
  file.write_at(0, io.read_text(path).replace(text, replacement))
  file_details.set_times(path, before.modified, before.modified)
  expect io.stat(path) == before
}

test "a second edit within one tick of the disk's clock is seen" with scenarios {
  in_studio(() => {
    write_lines("gate", ["Hej"])
    _ = start_worker()
    wait(1s)
    replace_without_trace("dialogue/gate.json", "Hej", "Nej")
    wait(a_while)
    expect Peers.billed_in("de") == ["Nej"]
  })
}

test "an edit is seen within a minute, even if the disk shows no sign of it" with scenarios {
  in_studio(() => {
    _ = start_and_publish(["gate"])
    replace_without_trace("dialogue/gate.json", "Hej", "Nej")
    wait(1m)
    expect published("de", "gate") == "-"
  })
}

test "a file that couldn't be read is tried at each scan, though it hasn't changed" with scenarios {
  in_studio(() => {
    _ = start_and_publish(["gate"])
    main_host().run_function(() => {
      file_details.chmod("dialogue/gate.json", 0) catch e { panic("{e}") }
    })

    wait(a_moment)
    expect published("de", "gate") is none

    main_host().edit_disk(disk => { disk.ignores_modes = true })
    wait(3s)
    expect published("de", "gate") == "de:Hej"
  })
}

test "a linked file's edits are seen, and a hidden file is ignored" with scenarios {
  in_studio(() => {
    write_lines(".draft", ["Hej"])
    main_host().run_function(() => {
      file_details.make_symlink(".draft.json", "dialogue/gate.json") catch e { panic("{e}") }
    })

    _ = start_worker()
    wait(a_while)
    write_lines(".draft", ["Nej"])
    wait(a_while)
    expect Peers.billed_in("de") == ["Hej", "Nej"] and published("de", ".draft") is none
  })
}

test "a line's id may be very long, and subfolders and other endings are ignored" with scenarios {
  in_studio(() => {
    hire([("anna", 100)])
    id = "x".repeat(9000)
    write_limited("a", none, "Hej", id)
    write_file("dialogue/act1/gate.json", conversation_file([said("Nej")]))
    write_file("dialogue/B.JSON", conversation_file([said("Ja")]))
    _ = start_and_order()
    hand_in_owed("Hallo")
    expect Peers.billed_in("de") == ["Hej"] and published("de", "a") == "Hallo"

    [(path, contents)] = files_in("out") else panic("one file is published")
    expect path == "out/de/a.json" and contents.contains("\"id\":\"{id}\"")
  })
}

test "a writer's invisible line is left out, and never ordered" with scenarios {
  in_studio(() => {
    write_lines("gate", ["Hej", "\u{200b}"])
    _ = start_and_order()
    expect published("de", "gate") == "-" and Peers.billed_in("de") == ["Hej"]
  })
}
