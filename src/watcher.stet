// The task that follows the writers' edits.
import io
import tasks
import ./alerts
import ./dialogue { Line }
import ./state { database }

const scan_interval = 2s

// Conversations that are refreshed together share their waits for the disk.
const refreshes_at_once = 32

// A Stat misses a second edit within one tick of the disk's clock. So it only stands for a file's
// contents once two scans have read the file with that Stat.
data Sighting { stat: io.Stat, is_confirmed: Bool }

pub data Folders { dialogue: Path }

pub fn run(folders: Folders) {
  var seen = Map<Text, Sighting>()
  loop {
    seen = scan(folders, seen)
    if tasks.sleep(scan_interval) is not :woke { return }
  }
}

// Returns the files that have been dealt with. The next scan tries any other again.
fn scan(folders: Folders, seen: Map<Text, Sighting>) -> Map<Text, Sighting> {
  files = io.list_names(folders.dialogue) catch e {
    alerts.raise("listing the dialogue", e.unquoted())
    return Map()
  }

  alerts.clear("listing the dialogue")
  var names = Set.of(database.state().conversations.all().keys())
  for file in files {
    if file.strip_suffix(".json") is some(name) and not file.starts_with(".") { names.add(name) }
  }

  sightings = tasks.map(names.keys(), max_tasks: refreshes_at_once, name => {
    visit(folders, name, seen.get(name)).map(sighting => (copy name, sighting))
  })

  Map.of_pairs(sightings.filter_map(it => it))
}

fn visit(folders: Folders, name: Str, last: Sighting?) -> Sighting? {
  // If the file can't be looked up, reading it will say why.
  stat = io.stat(folders.source_file(name)) catch _ { none }
  is_same = last?.stat == stat
  if is_same and last?.is_confirmed == true { return last }
  if not refresh(folders, name) { return none }
  Sighting { stat: try stat, is_confirmed: is_same }
}

// Brings a conversation up to date with its file. Returns false if it has to be tried again.
fn refresh(folders: Folders, name: Str) -> Bool {
  found = read_lines(folders, name)
  if tasks.is_canceled() { return false }

  lines = found else []
  if not database.state().has_lines(name, lines) {
    state.change((saved, tx) => saved.record_edit(name, lines, tx.now))
    alerts.note("{name} has changed")
  }

  if lines.is_empty() { state.change((saved, _) => saved.forget(name)) }
  found is not none
}

fn Folders.source_file(self, name: Str) -> Path { "{@dialogue}/{name}.json" }

// Returns none if the file is there, but nobody can tell what it says.
fn read_lines(folders: Folders, name: Str) -> List<Line>? {
  lines = dialogue.parse(io.read(folders.source_file(name))) catch e {
    if e is not io.Error { reason: :missing, .. } {
      alerts.raise("reading {name}", "{e}")
      return none
    }

    List<Line>()
  }

  alerts.clear("reading {name}")
  lines
}
