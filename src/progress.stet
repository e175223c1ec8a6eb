// What the tasks tell each other. None of it is saved, since each start begins with a full scan.
import tasks

pub shared port Progress = Board { scanned_at, report_scan }
default Progress = Board {}

pub const scan_reported = tasks.Notify.new()

type Board { last_scan: Moment? = none }

// Every edit from before this moment has been saved. It's none until the first scan ends, and while
// the writers' folder can't be listed.
fn Board.scanned_at(self) -> Moment? { @last_scan }

fn Board.report_scan(edit self, started_at: Moment?) {
  @last_scan = started_at
  scan_reported.wake_all()
}
