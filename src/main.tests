// These tests run the real main on a simulated machine.
import json
import server/scenarios { HostProcess, remove_file, run_command, start_command, wait, write_file }

const arguments = "--dialogue dialogue --data data"

fn in_studio(story: fn()) {
  scenarios.run(main, autostart: false, files: [("dialogue/notes.txt", "not dialogue")], story)
}

fn start_worker() -> HostProcess { start_command(arguments) }

// Saves a conversation in which Liv says each of these.
fn write_lines(name: Str, texts: [Str]) {
  var lines = List<Text>()
  for index, text in texts {
    lines.push(json.object().put("id", "{index}").put("speaker", "Liv").put("text", text).finish())
  }

  write_file("dialogue/{name}.json", "\{\"lines\": [{lines.join(",")}]}")
}

test "an edit or a removal is a change, but saving again or restarting isn't" with scenarios {
  in_studio(() => {
    first = start_worker()
    for text in ["Hej", "Nej", "Nej"] {
      write_lines("gate", [text])
      wait(10s)
    }

    first.signal(:term)
    expect first.wait_for_exit(1s) == 0 and first.stderr().count("has changed") == 2

    second = start_worker()
    wait(10s)
    remove_file("dialogue/gate.json")
    wait(10s)
    expect second.stderr().count("gate has changed") == 1
  })
}

test "a broken file is reported once, and holds up no other" with scenarios {
  in_studio(() => {
    write_file("dialogue/gate.json", `{"lines": [`)
    write_lines("inn", ["Hej"])
    worker = start_worker()
    wait(20s)
    expect worker.stderr().count("reading gate: ") == 1
    expect worker.stderr().contains("inn has changed")
  })
}

test "a second worker can't use the same data" with scenarios {
  in_studio(() => {
    first = start_worker()
    wait(1s)
    expect run_command(arguments).exit_code == 3
    expect first.exit_code() is none
  })
}
