import ../drafting
import ../roster { Roster, Translator }
import ../samples { at_minute, said }

test "edits that change no limit are recorded at once, however much is on order" {
  size = 20_000
  var saved = State.new()
  saved.record_edit("saga", List.filled_by(size, number => said("{number}", 5)), at_minute(0))
  for number in 0..size {
    saved.record_edit("{number}", [said("{number}")], at_minute(1))
  }

  agency = Roster { translators: [Translator { name: "anna", languages: ["de"], capacity: size }] }
  order = drafting.draft_batch(saved, agency, at_minute(0), 48h).orders[0]
  expect saved.place("first", order, at_minute(0))

  for number in 0..size { saved.record_edit("{number}", [said("Nej")], at_minute(2)) }
  expect saved.open_order(("anna", "first")) == order
}

type Sweep = other_line | limit | rewording | new_id | removal | typo

// Work that grows with the square of the conversations runs out of time here.
test "any edit to many conversations that share a line on order is recorded at once" {
  set_time_limit(120s)
  size = 10_000
  var saved = State.new()
  for number in 0..size { saved.record_edit("{number}", [said("Ja", 4)], at_minute(0)) }
  expect saved.place("first", saved.next_orders()[0], at_minute(0))
  for number in 0..size { saved.record_edit("{number}", [said("Ja", 5)], at_minute(0)) }

  edited: List<Line>? = match each(Sweep.all) {
    :other_line => [said("Ja", 5), said("Nej")]
    :limit => [said("Ja", 6)]
    :rewording => [Line { ..said("Nej"), id: "Ja" }]
    :new_id => [Line { ..said("Ja", 9), id: "new" }]
    :removal => []
    :typo => none
  }

  for number in 0..size { saved.record_edit("{number}", edited, at_minute(0)) }
  limit = if edited == [said("Ja", 6)] { 6 } else { 5 }
  expect saved.deliver("x".repeat(limit + 1)).accepted == 0
  expect saved.deliver("x".repeat(limit)).accepted == 1
}
