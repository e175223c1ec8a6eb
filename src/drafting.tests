import json
import ./dialogue { Source }
import ./limits
import ./portal { OrderDocument, ScriptLine }
import ./roster { Translator }
import ./samples { at_minute, said }

const team = Roster { translators: [Translator { name: "anna", languages: ["de"], capacity: 4 }] }

fn drafts(saved: State) -> List<Order> { draft_batch(saved, team, at_minute(10), 48h).orders }

fn texts(order: Order) -> List<Text> { order.open_items.map(item => copy item.line.source.text) }

test "settled conversations share an order, oldest first" {
  var saved = State.new()
  saved.record_edit("busy", [said("Vänta")], at_minute(11))
  saved.record_edit("gate", [said("Halt")], at_minute(10))
  saved.record_edit("inn", [said("Öl")], at_minute(1))
  expect drafts(saved).map(texts) == [["Öl", "Halt"]]
}

test "an edit orders one line, and shows the rest of its conversation" {
  var saved = State.new()
  saved.record_edit("gate", [said("Hej"), said("Halt")], at_minute(0))
  expect saved.place("first", drafts(saved)[0], at_minute(10))
  expect drafts(saved).is_empty()

  saved.record_edit("gate", [said("Hej"), said("Stå still", 12)], at_minute(1))
  expect drafts(saved)[0].stage == :unsent(
    `{"language":"de","words":2,"turnaround_seconds":172800,"conversations":[{"name":"gate",`
      + `"lines":[{"id":"Hej","source":{"speaker":"Liv","text":"Hej","context":""}},`
      + `{"id":"Stå still","source":{"speaker":"Liv","text":"Stå still","context":""},`
      + `"max_length":12,"item":1,"hints":[]}]}]}`
  )
}

test "words that are on order take up room" {
  var saved = State.new()
  saved.record_edit("gate", [said("ett två tre")], at_minute(0))
  expect saved.place("first", drafts(saved)[0], at_minute(10))
  saved.record_edit("inn", [said("fyra fem")], at_minute(0))
  expect drafts(saved).is_empty()
}

test "a source that several lines share is ordered once, with their tightest limit" {
  var saved = State.new()
  saved.record_edit("gate", [said("Hej")], at_minute(0))
  saved.record_edit("inn", [said("Hej", 5)], at_minute(1))
  saved.record_edit("mill", [said("Hej", 9)], at_minute(2))
  sharing: limits.Limits =
    Map.of_pairs([(("gate", "Hej"), none), (("inn", "Hej"), 5), (("mill", "Hej"), 9)])
  expect drafts(saved)[0].open_items
    == [Item { number: 1, conversation: "gate", line: said("Hej", 5), limits: sharing }]
}

test "a draft is dropped if one of its conversations is edited before it's placed" {
  var saved = State.new()
  saved.record_edit("gate", [said("Hej")], at_minute(0))
  order = drafts(saved)[0]
  saved.record_edit("gate", [said("Nej")], at_minute(20))
  expect not saved.place("late", order, at_minute(10))
  expect saved.orders.size() == 0 and saved.memory.size() == 0
}

test "earlier work that can't be reused is ordered again, and attached as a hint" {
  var saved = State.new()
  saved.record_edit("gate", [said("God dag")], at_minute(0))
  expect saved.place("first", drafts(saved)[0], at_minute(10))
  _ = saved.receive(("anna", "first"), [orders.Delivery { item: 1, attempt: 1, text: "Guten Tag" }])

  similar = each(
    said("God kväll"),
    Line { id: "b", source: Source { speaker: "Ulf", text: "God dag" } },
    Line { id: "b", source: Source { speaker: "Liv", text: "God dag", context: "hånfullt" } },
    Line { ..said("God dag", 5), id: "b" },
  )

  saved.record_edit("gate", [said("God dag"), similar], at_minute(1))
  :unsent(document) = drafts(saved)[0].stage else panic("a draft is unsent")
  lines = json.decode<OrderDocument>(document).conversations[0].lines
  expect lines[0].item is none and lines[0].translation == "Guten Tag"
  expect lines[1].item == 1 and lines[1].hints is some([hint]) and hint.translation == "Guten Tag"
}

test "a large batch is several orders" {
  var saved = State.new()
  for number in 0..101 {
    saved.record_edit("{number}", [said("{number}")], at_minute(0))
  }

  agency = Roster { translators: [Translator { name: "big", languages: ["de"], capacity: 999 }] }
  batch = draft_batch(saved, agency, at_minute(10), 48h)
  expect batch.orders.map(order => order.open_items.size) == [50, 50, 1]
}

fn document_of(order: Order) -> OrderDocument {
  :unsent(document) = order.stage else panic("a draft is unsent")
  json.decode<OrderDocument>(document)
}

test "a hint is the latest translation in the order's own language" {
  var saved = State.new()
  french = Roster { translators: [Translator { name: "anna", languages: ["fr"], capacity: 4 }] }
  for (agency, limit, text) in [(team, 9, "Guten Tag"), (team, 5, "Moin"), (french, 9, "Bonjour")] {
    saved.record_edit("gate", [said("God dag", limit)], at_minute(0))
    expect saved.place(text, draft_batch(saved, agency, at_minute(0), 48h).orders[0], at_minute(0))
    _ = saved.receive(("anna", text), [orders.Delivery { item: 1, attempt: 1, text }])
  }

  saved.record_edit("gate", [said("God kväll")], at_minute(0))
  shown = document_of(drafts(saved)[0]).conversations[0].lines[0]
  expect shown.hints is some([hint]) and hint.translation == "Moin"
}

type Few = Int where 1 <= it <= 4

// If it didn't, a delivery would be published for a line that the translator never saw.
test "a document shows each item under its own number, with the tightest limit" (
  conversations: [[(Few, Few?); 3]; 3],
) {
  var saved = State.new(), all_lines = List<Line>()
  for number, drawn in conversations {
    var lines = List<Line>()
    for id, (text, limit) in drawn { lines.push(Line { ..said("{text}", limit), id: "{id}" }) }
    saved.record_edit("{number}", lines, at_minute(0))
    all_lines += lines
  }

  [order] = drafts(saved) else panic("four words fit in one order")
  var shown = List<(Int, Text, Line)>()
  for script in document_of(order).conversations {
    for ScriptLine { id, source, max_length, item, .. } in script.lines {
      number = item else continue
      shown.push((number, script.name, Line { id, source, max_length }))
      expect max_length
        == all_lines.filter(it => it.source == source).filter_map(it => it.max_length).min()
    }
  }

  expect shown == order.open_items.map(it => (it.number, copy it.conversation, copy it.line))
}
