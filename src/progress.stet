// What the tasks tell each other. None of it is saved, since each start begins with a full scan.
import tasks

pub shared port Progress = Board {
  has_scanned,
  quiet_since,
  report_edit,
  report_scan,
  report_translated,
  take_translated,
}

default Progress = Board {}

const scan_reported = tasks.Notify.new()

// Returns false if no scan has caught up with the writers' edits in that time.
pub fn wait_for_scan(timeout: Duration) -> Bool {
  scan_reported.wait_until(timeout, () => Progress.has_scanned())
}

// The date can be saved, but jumps when the machine's clock is set. The steady time never does.
pub data Instant { date: Moment, steady: MonotonicTime }

pub fn Instant.now() -> Instant { Instant { date: Clock.now(), steady: Clock.monotonic() } }

type Board {
  // Every edit from before this has been saved. It's none until the first scan ends, and while the
  // writers' folder can't be listed.
  last_scan: Instant? = none,
  last_edits: Map<Text, Instant> = Map(),
  translated: Set<Text> = Set(),
}

fn Board.has_scanned(self) -> Bool { @last_scan is not none }

// Returns the latest date that a settled edit can have. Quiet time counts up to the last scan and
// not up to now, since a later edit isn't known yet.
fn Board.quiet_since(self, settle: Duration) -> Moment? {
  claim (result is none) == (@last_scan is none)
  claim if result is some(cutoff) and @last_scan is some(scan) {
    cutoff <= scan.date - settle and every _, it in @last_edits {
      // No clock reads before 1970, and the earliest Moment of all can't be kept after a cutoff.
      if Moment.epoch() <= it.date <= cutoff { scan.steady - it.steady >= settle }
    }
  }

  scan = try @last_scan
  var cutoff = scan.date - settle
  for _, it in @last_edits {
    if scan.steady - it.steady < settle { cutoff = min(cutoff, it.date - 1ms) }
  }

  cutoff
}

fn Board.report_edit(edit self, conversation: Str, seen_at: Instant) {
  @last_edits[conversation] = seen_at
}

fn Board.report_scan(edit self, started_at: Instant?) {
  @last_scan = started_at
  scan_reported.wake_all()
}

// Only the watcher writes published files, so a courier can't overwrite one with older text.
fn Board.report_translated(edit self, conversations: Set<Text>) {
  @translated.add_all(conversations)
}

fn Board.take_translated(edit self) -> Set<Text> { replace(edit @translated, Set()) }
