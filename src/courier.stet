// The task that deals with one translator, so that a slow one holds up nobody else.
//
// Each call can safely be repeated. So it's made first, and only then recorded as done, and
// whatever fails is tried again in the next round.
import tasks
import ./alerts
import ./orders { OrderKey }
import ./portal { Portal }
import ./state { database }
import ./timing { Timing }

pub fn run(agency: Portal, translator: Str, times: Timing) {
  loop {
    keys = database.state().orders.all().under(translator).keys()
    for key in keys {
      if tasks.is_canceled() { return }
      attend(agency, key, times) catch portal.Trouble { message } {
        alerts.raise(subject(key), message)
        continue
      }

      alerts.clear(subject(key))
    }

    if tasks.sleep(times.poll_every) is not :woke { return }
  }
}

fn subject(key: OrderKey) -> Text { "{key.0}'s order {key.1}" }

fn attend(agency: Portal, key: OrderKey, times: Timing) {
  order = database.state().orders.get(key) else panic("only its courier closes an order")
  if order.stage is :unsent(document) {
    agency.send_order(key, document)
    state.change(
      (saved, tx) => saved.edit_order(key, it => it.mark_sent(tx.now + times.turnaround))
    )
    alerts.note("{subject(key)}: sent, with {order.open_words()} words for {order.language}")
  }
}
