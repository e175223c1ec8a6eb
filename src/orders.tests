import ./samples { at_minute, said }

fn new_order() -> Order {
  item = Item { number: 1, conversation: "gate", line: said("Hej") }
  Order { translator: "anna", language: "de", open_items: [item], stage: :unsent("") }
}

test "only an attempt above the one that was sent back is new" {
  var order = new_order()
  order.mark_sent_back([Rejection { item: 1, attempt: 2, reasons: [] }])
  (attempt, count) = each((1, 0), (2, 0), (3, 1))
  expect order.new_deliveries([Delivery { item: 1, attempt, text: "Hallo" }]).size == count
}

test "reminders start when a sent order is due, and all name that time" {
  var order = new_order()
  expect order.reminder_to_send(at_minute(99)) is none

  order.mark_sent(at_minute(10))
  expect order.reminder_to_send(at_minute(9)) is none
  first = order.reminder_to_send(at_minute(10)) else panic("it's due")

  order.mark_reminded(first, at_minute(15))
  expect order.reminder_to_send(at_minute(14)) is none
  expect order.reminder_to_send(at_minute(15))
    == Reminder { number: 2, due: at_minute(10), at: at_minute(15) }
}
