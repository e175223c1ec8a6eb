// Reads the writers' folder, and tells a file that's missing from a folder that's out of reach.
import io
import ./alerts
import ./dialogue { Line }
import ./json_files

pub type DialogueFolder { path: Path }

pub fn DialogueFolder.new(path: Path) -> DialogueFolder { DialogueFolder { path } }

// The folder can't be opened or listed, which says nothing of the files in it.
pub data OutOfReach { cause: io.Error }

pub fn DialogueFolder.file(self, name: Str) -> Path { "{@path}/{name}.json" }

pub fn DialogueFolder.list_conversations(self) -> List<Text> {
  json_files.list_stems(@path) catch cause { fail OutOfReach { cause } }
}

// Returns none if the file is there, but nobody can tell what it says.
pub fn DialogueFolder.read_lines(self, name: Str) -> List<Line>? {
  opened = @open()
  lines = dialogue.parse(@read_file(opened, name)) catch e {
    _ = @open()  // The file is only at fault if its folder is still in reach.
    if e is not io.Error { reason: :missing, .. } {
      alerts.raise("reading {name}", "{e}")
      return none
    }

    List<Line>()
  }

  alerts.clear("reading {name}")
  lines
}

fn DialogueFolder.open(self) -> io.Folder {
  io.Folder.open_to_read(@path) catch cause { fail OutOfReach { cause } }
}

// An open folder keeps its files even if it's moved away and back. But it follows no link.
fn DialogueFolder.read_file(self, opened: io.Folder, name: Str) -> List<u8> {
  opened.read("{name}.json") catch io.Error { reason: :link, .. } { io.read(@file(name)) }
}
