import ./orders { Item }
import ./samples { at_minute, said }

fn State.write(edit self, line: Line) { @record_edit("gate", [line], at_minute(0)) }

fn State.order(edit self, id: Str, line: Line) {
  item = Item { number: 1, conversation: "gate", line }
  order = Order { translator: "anna", language: "de", open_items: [item], stage: :unsent("") }
  expect @place(id, order, at_minute(0))
}

test "the store's rule refuses a second order for a line" {
  var saved = State.new()
  saved.write(said("Hej"))
  for (id, is_allowed) in [("first", true), ("second", false)] {
    before = copy saved
    saved.order(id, said("Hej"))
    expect orders_only_what_is_needed(before, saved) == is_allowed
  }
}
