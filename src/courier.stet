// The task that deals with one translator, so that a slow one holds up nobody else.
//
// Each call can safely be repeated. So it's made first, and only then recorded as done, and
// whatever fails is tried again in the next round.
import tasks
import ./alerts
import ./orders { Delivery, Order, OrderKey, Rejection }
import ./portal { OrderStatus, Portal }
import ./progress { Progress }
import ./state { Receipt, database }
import ./timing { Timing }

pub fn run(agency: Portal, translator: Str, times: Timing) {
  loop {
    keys = database.state().orders.all().under(translator).keys()
    for key in keys {
      if tasks.is_canceled() { return }
      attend(agency, key, times) catch portal.Trouble { message, .. } {
        alerts.raise(subject(key), message)
        continue
      }

      alerts.clear(subject(key))
    }

    if tasks.sleep(times.poll_every) is not :woke { return }
  }
}

fn subject(key: OrderKey) -> Text { "{key.0}'s order {key.1}" }

fn attend(agency: Portal, key: OrderKey, times: Timing) {
  order = database.state().open_order(key)
  if order.stage is :unsent(document) {
    return send(agency, key, order, document, times.turnaround)
  }

  status = agency.status(key)
  var problem = status.problem
  _ = answer(agency, key, order, status, times) catch portal.Trouble { message, .. } {
    problem = message
  }

  if not status.canceled { chase(agency, key, status.deliveries, times.remind_every) }
  if problem is some(message) { fail portal.Trouble { message, is_refusal: false } }
}

// Acts on the order's new deliveries, and on its cancellation.
fn answer(agency: Portal, key: OrderKey, order: Order, status: OrderStatus, times: Timing) {
  var receipt = Receipt {}
  if not order.new_deliveries(status.deliveries).is_empty() {
    // A limit may have changed while the worker was stopped, or the writers' folder out of reach.
    if not progress.wait_for_scan(times.poll_every) { return }
    receipt = collect(key, status.deliveries)
  }

  // An undecided delivery may turn out to be good, and then it has been paid for.
  if status.canceled { return release_canceled(key, kept: receipt.undecided) }

  send_back(agency, key, receipt.rejections)
}

// The translator's time starts once the portal has the order.
fn send(agency: Portal, key: OrderKey, order: Order, document: Str, turnaround: Duration) {
  agency.send_order(key, document) catch portal.Trouble { is_refusal: true, .. } {
    return release_refused(key, order)
  }

  state.change((saved, tx) => saved.mark_sent(key, tx.now + turnaround))
  alerts.note("{subject(key)}: sent, with {order.open_words()} words for {order.language}")
}

// Keeps the good deliveries, and returns what's wrong with the others.
fn collect(key: OrderKey, deliveries: [Delivery]) -> Receipt {
  receipt = state.change((saved, _) => saved.receive(key, deliveries))
  Progress.report_translated(receipt.conversations_to_publish)
  if receipt.accepted > 0 {
    alerts.note("{subject(key)}: {receipt.accepted} accepted, {receipt.outdated} of them outdated")
  }

  receipt
}

fn send_back(agency: Portal, key: OrderKey, rejections: [Rejection]) {
  if rejections.is_empty() { return }

  agency.send_back(key, rejections)
  state.change((saved, _) => saved.edit_order(key, it => it.mark_sent_back(rejections)))
  alerts.note("{subject(key)}: {rejections.size} sent back")
}

fn chase(agency: Portal, key: OrderKey, deliveries: [Delivery], interval: Duration) {
  order = database.state().orders.get(key) else return  // It may have just been finished.
  reminder = order.reminder_to_send(Clock.now()) else return
  owed = order.owed_items(deliveries)
  if owed.is_empty() { return }

  agency.remind(key, reminder, owed)
  state.change(
    (saved, tx) => saved.edit_order(key, it => it.mark_reminded(reminder, tx.now + interval))
  )
  alerts.note("{subject(key)}: overdue, so reminder {reminder.number} was sent")
}

fn release_refused(key: OrderKey, order: Order) {
  state.change((saved, _) => saved.release_refused(key))
  names = order.conversations().keys().sorted().join(", ")
  alerts.note(
    "{subject(key)}: refused by the portal, so its open lines can be ordered again:"
      + " it had {names} in {order.language}"
  )
}

fn release_canceled(key: OrderKey, kept: Set<Int>) {
  order = database.state().orders.get(key) else return  // Its last delivery may have finished it.
  if order.open_items.all(item => kept.has(item.number)) { return }

  state.change((saved, _) => saved.release(key, kept))
  alerts.note("{subject(key)}: canceled by the portal, so its open lines can be ordered again")
}
