// Helpers for the tests of the parts, which are beside those in state/.
import ./drafting
import ./roster { Roster, Translator }
import ./samples { at_minute, said }

fn State.write(edit self, line: Line) { @record_edit("gate", [line], at_minute(0)) }

fn State.order(edit self, id: Str, line: Line) {
  item = Item { number: 1, conversation: "gate", line }
  order = Order { translator: "anna", language: "de", open_items: [item], stage: :unsent("") }
  expect @place(id, order, at_minute(0))
}

fn with_order(line: Line) -> State {
  var saved = State.new()
  saved.write(line)
  saved.order("first", line)
  saved
}

fn State.deliver(edit self, text: Str) -> Receipt {
  @receive(("anna", "first"), [Delivery { item: 1, attempt: 1, text }])
}

fn State.next_orders(self) -> List<Order> {
  team = Roster { translators: [Translator { name: "anna", languages: ["de"], capacity: 9 }] }
  drafting.draft_batch(self, team, at_minute(0), 48h).orders
}
