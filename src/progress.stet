// What the tasks tell each other. None of it is saved, since each start begins with a full scan.
import tasks

pub shared port Progress = Board { scanned_at, report_scan, report_translated, take_translated }
default Progress = Board {}

const scan_reported = tasks.Notify.new()

// Returns false if no scan has caught up with the writers' edits in that time.
pub fn wait_for_scan(timeout: Duration) -> Bool {
  scan_reported.wait_until(timeout, () => Progress.scanned_at() is not none)
}

type Board { last_scan: Moment? = none, translated: Set<Text> = Set() }

// Every edit from before this moment has been saved. It's none until the first scan ends, and while
// the writers' folder can't be listed.
fn Board.scanned_at(self) -> Moment? { @last_scan }

fn Board.report_scan(edit self, started_at: Moment?) {
  @last_scan = started_at
  scan_reported.wake_all()
}

// Only the watcher writes published files, so a courier can't overwrite one with older text.
fn Board.report_translated(edit self, conversations: Set<Text>) {
  @translated.add_all(conversations)
}

fn Board.take_translated(edit self) -> Set<Text> { replace(edit @translated, Set()) }
