import ../samples { at_minute, said }

test "the store's rule refuses a second order for a line" {
  var saved = State.new()
  saved.write(said("Hej"))
  for (id, is_allowed) in [("first", true), ("second", false)] {
    before = copy saved
    saved.order(id, said("Hej"))
    expect orders_only_what_is_needed(before, saved) == is_allowed
  }
}

test "the store's rule refuses an order that has a source twice" {
  var saved = State.new()
  saved.write(said("Hej"))
  before = copy saved
  open_items = [1, 2].map(number => Item { number, conversation: "gate", line: said("Hej") })
  order = Order { translator: "anna", language: "de", open_items, stage: :unsent("") }
  expect saved.place("first", order, at_minute(0))
  expect not orders_only_what_is_needed(before, saved)
}

type Alteration = translator | language | document | number | text

test "the store's rule refuses to alter a saved order" {
  alteration = each(Alteration.all)
  var saved = with_order(said("Hej"))
  before = copy saved
  saved.edit_order(("anna", "first"), order => match alteration {
    :translator => order.translator = "bert"
    :language => order.language = "fr"
    :document => order.stage = :unsent("other")
    :number => order.open_items[0].number = 2
    :text => order.open_items[0].line.source.text = "Nej"
  })

  expect not orders_are_final(before, saved)
}

test "the store's rule refuses to lose a translation" {
  var saved = with_order(said("Hej"))
  _ = saved.deliver("Hallo")
  before = copy saved
  key = memory.key(said("Hej").source)
  if each(true, false) {
    saved.memory.remove(key)
  } else {
    saved.memory.put(key, Entry(said("Hej").source))
  }

  expect not keeps_translations(before, saved)
}
