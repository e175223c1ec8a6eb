// Which files count, in the dialogue, the reviews and what's published: each NAME.json that isn't
// hidden.
import io

// Returns each NAME.json in the folder.
pub fn list(folder: Path) -> List<Text> {
  io.list_names(folder).filter(it => it.ends_with(".json") and not it.starts_with("."))
}

// Returns just each NAME.
pub fn list_stems(folder: Path) -> List<Text> {
  list(folder).map(it => copy it.trim_suffix(".json"))
}
