import ../drafting
import ../roster { Roster, Translator }
import ../samples { at_minute, said }

test "an attempt is judged afresh until the portal has confirmed that it's sent back" {
  var saved = with_order(said("Hej", 4))
  rejections = saved.deliver("Hallo").rejections
  expect rejections.size == 1

  is_confirmed = each(true, false)
  if is_confirmed {
    saved.edit_order(("anna", "first"), it => it.mark_sent_back(rejections))
  }

  saved.write(said("Hej", 5))
  receipt = saved.deliver("Hallo")
  expect receipt.rejections.is_empty() and receipt.accepted == if is_confirmed { 0 } else { 1 }
}

test "a translation of outdated text closes its order, and is kept but not published" {
  var saved = with_order(said("Hej"))
  saved.write(said("Nej"))
  expect saved.deliver("Hallo") == Receipt { accepted: 1, outdated: 1 }
  expect saved.entry(said("Hej").source).reusable(said("Hej"), "de") == "Hallo"
  expect saved.orders.size() == 0
}

test "only the latest attempt at an ordered item counts, wherever it's listed" {
  var saved = with_order(said("Hej"))
  _ = saved.receive(("anna", "first"), [
    Delivery { item: 1, attempt: 2, text: "Hallo" },
    Delivery { item: 1, attempt: 1, text: "Halo" },
    Delivery { item: -7, attempt: 3, text: "Nein" },
  ])

  expect saved.entry(said("Hej").source).translations.map(it => copy it.text) == ["Hallo"]
}

type Verdict = accepted | sent_back | not_yet_sent_back | not_yet_accepted

// Work that grows with the square of a conversation's size runs out of time here.
test "a huge conversation is ordered and checked at once, whatever the verdict" {
  set_time_limit(120s)
  verdict = each(Verdict.all)
  size = 60_000
  lines = List.filled_by(size, number => said("{number}", 5))
  var saved = State.new()
  saved.record_edit("saga", lines, at_minute(0))
  agency = Roster { translators: [Translator { name: "anna", languages: ["de"], capacity: size }] }
  order = drafting.draft_batch(saved, agency, at_minute(0), 48h).orders[0]
  expect saved.place("first", order, at_minute(0))

  if verdict is :not_yet_sent_back { saved.record_edit("saga", none, at_minute(0)) }
  if verdict is :not_yet_accepted {
    saved.record_edit("echo", lines.map(line => Line { ..line, max_length: 4 }), at_minute(0))
    saved.record_edit("echo", none, at_minute(0))
  }

  text = if verdict is :accepted | :not_yet_accepted { "Zeile" } else { "Zeilen" }
  deliveries = order.open_items.map(item => Delivery { item: item.number, attempt: 1, text })
  receipt = saved.receive(("anna", "first"), deliveries)
  expect size == match verdict {
    :accepted => receipt.accepted
    :sent_back => receipt.rejections.size
    else => receipt.undecided.size
  }
}
