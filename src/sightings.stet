// Tells when a file that someone else edits has to be read again.
import file_details
import system { FileTime }

// A Stamp misses some edits on a disk with no ctime, and says nothing of the published files. So
// it's only trusted for a time, which is drawn so that files don't all fall due together.
fn time_to_trust() -> Duration { 30s + 1s * Random.below(25) }

// Files that are visited together share their waits for the disk.
pub const visits_at_once = 32

// An edit can keep a file's size and put its modified time back, as `cp -p` does. But only the
// system can set `changed`.
data Stamp { device: Int, inode: Int, size: Int, modified: FileTime, changed: FileTime }

// A Stamp misses a second edit within one tick of the disk's clock. So it only stands for a file's
// contents once two scans have read the file with that Stamp.
pub type Sighting { stamp: Stamp, trusted_until: MonotonicTime }

// Calls `refresh` if the file may have changed. That returns false if it has to be tried again.
pub fn visit<E>(file: Path, last: Sighting?, refresh: fn() -> Bool fails E) -> Sighting? {
  // If the file can't be looked up, reading it will say why.
  stamp = stamp_of(file) catch _ { none }
  is_same = last?.stamp == stamp
  now = Clock.monotonic()
  if is_same and last is some(it) and now < it.trusted_until { return last }
  if not refresh() { return none }
  Sighting { stamp: try stamp, trusted_until: if is_same { now + time_to_trust() } else { now } }
}

fn stamp_of(file: Path) -> Stamp? {
  details = try file_details.metadata(file, follow: true)
  Stamp {
    device: details.device,
    inode: details.inode,
    size: details.size,
    modified: details.modified,
    changed: details.changed,
  }
}
