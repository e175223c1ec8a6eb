// What can happen to the simulated disk behind the worker's back.
import file_details
import io
import server/scenarios { main_host, read_file, remove_file, write_file }

// Returns the path and the contents of each file in the folder, or below it.
pub fn files_in(folder: Str) -> List<(Text, List<u8>)> {
  main_host().edit_disk(disk => {
    disk.files.filter_map((path, contents) => {
      if path.starts_with("{folder}/") { (copy path, copy contents) } else { none }
    })
  })
}

pub fn deny(paths: [Text]) {
  main_host().edit_disk(disk => { disk.denied = paths })
}

pub fn rename(from: Path, to: Path) {
  main_host().run_function(() => {
    io.rename(from, to) catch e { panic("{e}") }
  })
}

// Edits a file and keeps its size and all its times, as may happen on a disk that has no ctime.
pub fn replace_without_trace(path: Str, text: Str, replacement: Str) {
  edited = (read_file(path) else panic("the file exists")).replace(text, replacement)
  main_host().edit_disk(disk => { disk.files[path] = edited.bytes })
}

// The ways that the dialogue folder can go out of reach. Renaming it moves it to unmounted/.
pub type FolderLoss = renamed | replaced_by_a_file | denied | locked

pub fn FolderLoss.begin(self) {
  if self is :renamed | :replaced_by_a_file { rename("dialogue", "unmounted") }
  if self is :replaced_by_a_file { write_file("dialogue", "") }
  if self is :denied { deny(["dialogue"]) }
  if self is :locked { set_mode("dialogue", 0) }
}

pub fn FolderLoss.end(self) {
  if self is :replaced_by_a_file { remove_file("dialogue") }
  if self is :renamed | :replaced_by_a_file { rename("unmounted", "dialogue") }
  if self is :denied { deny([]) }
  if self is :locked { set_mode("dialogue", 7) }
}

fn set_mode(path: Path, mode: u8) {
  main_host().run_function(() => {
    file_details.chmod(path, Int(mode) << 6) catch e { panic("{e}") }
  })
}
