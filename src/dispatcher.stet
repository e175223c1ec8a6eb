// The task that turns settled conversations into orders. It only saves them, and couriers send
// them.
import cores
import tasks
import ./alerts
import ./drafting
import ./progress { Progress }
import ./roster { Roster }
import ./state { database }
import ./timing { Timing }

pub fn run(team: Roster, times: Timing) {
  claim before order_batch(_, quiet_since, _) {
    last Progress.quiet_since(times.settle) returned cutoff and cutoff == quiet_since
  }

  while progress.wait_for_scan(forever) {
    if Progress.quiet_since(times.settle) is some(cutoff) {
      order_batch(team, cutoff, times.turnaround)
    }

    if tasks.sleep(times.batch_every) is not :woke { return }
  }
}

// Other tasks run during the drafting. But only this one orders lines or uses up room, so a draft
// holds unless a conversation is edited, a review changes or an order is refused or canceled, all
// of which `place` checks.
fn order_batch(team: Roster, quiet_since: Moment, turnaround: Duration) {
  claim before state.State.place(_, _, _, since) { since == quiet_since }

  snapshot = database.state()
  batch =
    cores.compute(() => drafting.draft_batch(snapshot, team, quiet_since, turnaround)) else return
  if not batch.tried_by_all.is_empty() {
    state.change((saved, _) => saved.give_another_chance(batch.tried_by_all))
  }

  for order in batch.orders {
    _ = state.change((saved, tx) => saved.place(tx.new_id(), order, quiet_since))
  }

  // Someone has to act on these, so they're logged with every batch.
  for job in batch.too_large {
    alerts.note(
      "{job.conversation} is held: no translator of {job.language} can take its {job.words()} words"
    )
  }
}
