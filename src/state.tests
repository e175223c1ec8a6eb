import ./orders { Item }
import ./samples { at_minute, said }

fn State.write(edit self, line: Line) { @record_edit("gate", [line], at_minute(0)) }

fn State.order(edit self, id: Str, line: Line) {
  item = Item { number: 1, conversation: "gate", line }
  order = Order { translator: "anna", language: "de", open_items: [item], stage: :unsent("") }
  expect @place(id, order, at_minute(0))
}

test "the store's rule refuses a second order for a line" {
  var saved = State.new()
  saved.write(said("Hej"))
  for (id, is_allowed) in [("first", true), ("second", false)] {
    before = copy saved
    saved.order(id, said("Hej"))
    expect orders_only_what_is_needed(before, saved) == is_allowed
  }
}

fn with_order(line: Line) -> State {
  var saved = State.new()
  saved.write(line)
  saved.order("first", line)
  saved
}

fn State.deliver(edit self, text: Str) -> Receipt {
  @receive(("anna", "first"), [Delivery { item: 1, attempt: 1, text }])
}

test "a delivery has to fit both the limit that was ordered and the current one" {
  (ordered, current) = each((4, 9), (9, 4))
  var saved = with_order(said("Hej", ordered))
  saved.write(said("Hej", current))
  expect saved.deliver("Hallo").rejections
    == [Rejection { item: 1, attempt: 1, reasons: ["it has 5 characters, but the limit is 4"] }]
}

test "a translation of outdated text closes its order, and is kept but not published" {
  var saved = with_order(said("Hej"))
  saved.write(said("Nej"))
  expect saved.deliver("Hallo") == Receipt { accepted: 1, outdated: 1 }
  expect saved.entry(said("Hej").source).reusable(said("Hej"), "de") == "Hallo"
  expect saved.orders.size() == 0
}

test "only the latest attempt at an ordered item counts, wherever it's listed" {
  var saved = with_order(said("Hej"))
  _ = saved.receive(("anna", "first"), [
    Delivery { item: 1, attempt: 2, text: "Hallo" },
    Delivery { item: 1, attempt: 1, text: "Halo" },
    Delivery { item: -7, attempt: 3, text: "Nein" },
  ])

  expect saved.entry(said("Hej").source).translations.map(it => copy it.text) == ["Hallo"]
}

test "the store's rule refuses to lose a translation" {
  var saved = with_order(said("Hej"))
  _ = saved.deliver("Hallo")
  before = copy saved
  saved.memory.remove(memory.key(said("Hej").source))
  expect not keeps_translations(before, saved)
}
