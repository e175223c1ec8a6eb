// Keeping the published files in step, and removing those whose conversations are gone.
import io
import server/scenarios {
  Peers, consistently, main_host, power_loss, read_file, remove_file, set_disk_fault, wait,
  write_file,
}
import /src/dialogue { Line }
import /src/main { in_studio }
import /src/samples { conversation_file, said }
import ./helpers/disk_changes { FolderLoss, deny, files_in, replace_without_trace }
import ./helpers/fake_portal { FakePortal }
import ./helpers/game_files { published, write_lines }
import ./helpers/starts { a_moment, a_while, start_and_order, start_and_publish, start_worker }
import ./helpers/studio { Place }
import ./helpers/translators { hire }

with Peers = FakePortal {}

test "the published files follow the conversation, and go if it's broken or removed"
    with scenarios {
  in_studio(() => {
    _ = start_worker()
    write_lines("gate", ["Hej", "Halt"])
    wait(5s)
    expect published("de", "gate") == "- / -" and published("fr", "gate") == "- / -"

    if each(true, false) {
      remove_file("dialogue/gate.json")
    } else {
      write_file("dialogue/gate.json", "")
    }

    wait(5s)
    expect published("de", "gate") is none and published("fr", "gate") is none
  })
}

test "a language whose translators have left is still kept current" with scenarios {
  in_studio(() => {
    write_lines("gate", ["Hej", "Halt"])
    first = start_worker()
    wait(5s)
    first.signal(:kill)

    write_file("team.json", `{"translators": []}`)
    write_lines("gate", ["Nej"])
    _ = start_worker()
    wait(5s)
    expect published("fr", "gate") == "-"
  })
}

test "a removed conversation is withdrawn as soon as that's possible, even after a restart"
    with scenarios {
  in_studio(() => {
    write_lines("gate", ["Hej"])
    first = start_and_order()
    deny(["out/de/gate.json"])
    remove_file("dialogue/gate.json")
    wait(a_moment)
    expect first.stderr().contains("publishing gate in de: ")
    first.signal(:kill)

    deny([])
    _ = start_worker()
    wait(a_moment)
    expect published("de", "gate") is none
  })
}

test "an outdated file is removed if there's no room to replace it" with scenarios {
  in_studio(() => {
    write_lines("gate", ["Hej"])
    _ = start_and_order()
    write_file("out/de/gate.json", `{"lines": []}`)
    write_lines("gate", ["Hej", ""])  // This has the file looked at again, with nothing to save.
    set_disk_fault(:full)
    wait(a_moment)
    expect published("de", "gate") is none

    set_disk_fault(:ok)
    wait(a_moment)
    expect published("de", "gate") == "-"
  })
}

test "a power cut doesn't bring back a translation that was withdrawn" with scenarios {
  in_studio(() => {
    _ = start_and_publish(["gate"])
    main_host().run_function(() => {
      io.sync_tree(".") catch e { panic("{e}") }
    })

    write_lines("gate", ["Nej"])
    wait(a_moment)
    power_loss()
    expect published("de", "gate") == "-" and published("fr", "gate") == "-"
  })
}

type Mishap = source_edited | translation_edited | old_file_restored | file_removed

test "whatever puts a published file out of step, it's right within a minute" (mishaps: [Mishap; 3])
    with scenarios {
  set_time_limit(120s)
  in_studio(() => {
    path = "out/de/gate.json"
    _ = start_and_publish(["gate"])
    first_file = read_file(path) else panic("it's published")
    var text = "Hej", other_text = "Nej"
    for mishap in mishaps {
      match mishap {
        :source_edited => {
          replace_without_trace("dialogue/gate.json", text, other_text)
          swap(edit text, edit other_text)
        }
        :translation_edited => replace_without_trace(path, "de:Hej", `{name}`)
        :old_file_restored => write_file(path, first_file)
        :file_removed => remove_file(path)
      }

      wait(1m)
      expect published("de", "gate") == if text == "Hej" { "de:Hej" } else { "-" }
    }
  })
}

fn restore_data(backup: [(Text, List<u8>)]) {
  for (path, _) in files_in("data") { remove_file(path) }
  for (path, contents) in backup { write_file(path, contents) }
}

test "after a backup is restored, removed and broken conversations are withdrawn" with scenarios {
  in_studio(() => {
    hire([("anna", 100)])
    write_lines("k", ["Kvar"])
    start_and_publish(["gate"]).signal(:term)
    wait(1s)
    backup = files_in("data")
    write_lines("b", ["Nej"])
    start_and_publish(["a"]).signal(:term)
    wait(1s)
    expect published("de", "b") == "de:Nej"

    restore_data(backup)
    remove_file("dialogue/a.json")
    write_file("dialogue/b.json", `{"lines": [{"id": "0", "speaker": "Liv", "text": "Ja"},]}`)
    worker = start_worker()
    wait(5s)
    for name in ["a", "b"] {
      expect published("de", name) is none and worker.stderr().contains("removed de/{name}.json")
    }

    expect consistently(a_while, () => published("de", "k") == "de:Kvar" and Peers.orders.size == 2)
  })
}

test "a removed conversation's file goes again if it's copied back, and no other file does"
    with scenarios {
  in_studio(() => {
    worker = start_and_publish(["a"])
    old_file = read_file("out/de/a.json") else panic("it's published")
    remove_file("dialogue/a.json")
    wait(a_moment)

    others: List<(Str, Str)> = [
      ("out/de/.a.json", old_file),
      ("out/de/a.json.bak", old_file),
      ("out/de/old/a.json", old_file),
      ("out/de/old.json/a.json", old_file),
      ("out/it/a.json", old_file),
      ("out/de/fonts.json", `{"font": "Runa"}`),
    ]

    for (path, contents) in others { write_file(path, contents) }
    write_file("out/de/a.json", old_file)
    wait(1m)
    expect published("de", "a") is none and not worker.stderr().contains("old.json")
    expect others.all(((path, contents)) => read_file(path) == contents)

    worker.signal(:term)
    write_file("out/de/a.json", old_file)
    FolderLoss.renamed.begin()
    wait(1s)
    _ = start_worker()
    expect consistently(70s, () => published("de", "a") == "de:Hej")
    FolderLoss.renamed.end()
    wait(5s)
    expect published("de", "a") is none
  })
}

test "a file that's copied to the name of an empty or a blank conversation is removed"
    with scenarios {
  in_studio(() => {
    hire([("anna", 100)])
    write_lines("k", ["Kvar"])
    start_and_publish([]).signal(:term)
    wait(1s)
    expect published("de", "k") == "de:Kvar"
    kept = read_file("out/de/k.json") else panic("it's published")
    write_lines("empty", [])
    write_lines("blank", [" "])
    for name in ["empty", "blank"] { write_file("out/de/{name}.json", kept) }
    write_file("out/de/other.json", `{"lines": []}`)

    worker = start_worker()
    wait(5s)
    for name in ["empty", "blank"] {
      expect published("de", name) is none and worker.stderr().contains("removed de/{name}.json")
    }

    wait(a_while)
    expect read_file("out/de/other.json") == `{"lines": []}` and read_file("out/de/k.json") == kept
    expect Peers.orders.size == 1
  })
}

type Fate = written(is_question: Bool) | removed | emptied | broken

// These lines are published as they are, so that losing the data has nothing ordered twice.
fn Fate.shown(self) -> Str? {
  :written(is_question) = self else return none
  if is_question { "?" } else { "!" }
}

fn Fate.befall(self, path: Str) {
  lines: List<Line> = if @shown() is some(text) { [Line { ..said(text), id: "0" }] } else { [] }
  write_file(path, if self is :broken { `{` } else { conversation_file(lines) })
  if self is :removed { remove_file(path) }
}

// All but the last three happen while the worker is stopped.
type Upset =
  | back_up
  | restore
  | lose_data
  | edit_unseen(Place, Fate)
  | edit_file(Place, Fate)
  | copy_back(Place)
  | move_folder

fn shown_everywhere() -> List<Text?> {
  Place.all.flat_map(place => ["de", "fr"].map(language => published(language, place.name)))
}

test "whatever the saved data knows, just the readable conversations are published" (
  upsets: [Upset; 10],
) with scenarios {
  set_time_limit(120s)
  in_studio(() => {
    var backup = files_in("data"), is_in_reach = true
    var fates = Map.of(Place.all, place => (place, Fate.written(false)))
    for place, fate in fates { fate.befall("dialogue/{place.name}.json") }
    var worker = start_worker()
    wait(5s)
    old_file = read_file("out/fr/gate.json") else panic("it's published")

    for upset in upsets {
      is_stopped = upset is :back_up | :restore | :lose_data | :edit_unseen(_, _)
      if is_stopped { worker.signal(:kill) }
      match upset {
        :back_up => backup = files_in("data")
        :restore => restore_data(backup)
        :lose_data => restore_data([])
        :edit_unseen(place, fate) | :edit_file(place, fate) => {
          fates[place] = fate
          folder = if is_in_reach { "dialogue" } else { "unmounted" }
          fate.befall("{folder}/{place.name}.json")
        }
        :copy_back(place) => write_file("out/fr/{place.name}.json", old_file)
        :move_folder => {
          if is_in_reach { FolderLoss.renamed.begin() } else { FolderLoss.renamed.end() }
          is_in_reach = not is_in_reach
        }
      }

      before = shown_everywhere()
      if is_stopped { worker = start_worker() }
      wait(if upset is :copy_back(_) { 1m } else { 5s })
      current = Place.all.flat_map(place => List.filled(2, fates[place].shown().map(it => "{it}")))
      expect shown_everywhere() == if is_in_reach { current } else { before }
    }
  })
}
