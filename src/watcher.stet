// The task that follows the writers' edits and the reviews, and keeps the published files in step.
part watcher/reviews, watcher/scans, watcher/failed_saves

import error
import io
import tasks
import ./alerts
import ./dialogue_folder { DialogueFolder, OutOfReach }
import ./progress { Instant, Progress }
import ./published_folder { PublishedFolder }
import ./review_folder { ReviewFolder }
import ./reviews { Findings }
import ./sightings { Sighting }
import ./state { database }

const scan_interval = 2s

// A scan that sweeps also looks for published files that the saved data doesn't know.
const sweep_interval = 30s

pub data Folders { dialogue: DialogueFolder, published: PublishedFolder, reviews: Path? }

pub fn run(folders: Folders) {
  // A power cut mustn't bring back a translation that has been withdrawn.
  claim before io.save(_, _, is_durable) { is_durable }
  claim before io.remove(_, is_durable) { is_durable }

  var seen = Map<Text, Sighting>(), reviewers = folders.reviews.map(path => ReviewFolder(path))

  // These conversations' published files may be behind their reviews.
  var lagging = Set.of(database.state().reviewed_conversations())
  var next_sweep = Clock.monotonic()
  loop {
    // This comes first, since orders and deliveries only wait for a scan.
    if edit reviewers is some(folder) { follow_reviews(folders, edit folder, edit lagging) }

    for name in Progress.take_translated().union(lagging) { seen.swap_remove(name) }
    sweeps = Clock.monotonic() >= next_sweep
    seen = scan(folders, seen, sweeps) catch OutOfReach { cause } {
      alerts.raise("listing the dialogue", cause.unquoted())
      Progress.report_scan(none)
      Map()
    }

    if Progress.has_scanned() {
      if sweeps { next_sweep = Clock.monotonic() + sweep_interval }
      lagging.retain(name => not seen.has(name) and database.state().conversations.has(name))
    } else {
      lagging.retain(name => not folders.published.update_existing_files(name))
    }

    if tasks.sleep(scan_interval) is not :woke { return }
  }
}
