import json
import ./dialogue { Source }
import ./limits
import ./portal { OrderDocument, ScriptLine }
import ./reviews { Findings }
import ./roster { Translator }
import ./samples { at_minute, correction, mark, reviewed, said }

const team = Roster { translators: [Translator { name: "anna", languages: ["de"], capacity: 4 }] }

fn drafts(saved: State) -> List<Order> { draft_batch(saved, team, at_minute(10), 48h).orders }

fn texts(order: Order) -> List<Text> { order.open_items.map(item => copy item.line.source.text) }

test "settled conversations share an order, oldest first" {
  var saved = State.new()
  saved.record_edit("busy", [said("Vänta")], at_minute(11))
  saved.record_edit("gate", [said("Halt")], at_minute(10))
  saved.record_edit("inn", [said("Öl")], at_minute(1))
  expect drafts(saved).map(texts) == [["Öl", "Halt"]]
}

test "an edit orders one line, and shows the rest of its conversation" {
  var saved = State.new()
  saved.record_edit("gate", [said("Hej"), said("Halt")], at_minute(0))
  expect saved.place("first", drafts(saved)[0], at_minute(10))
  expect drafts(saved).is_empty()

  saved.record_edit("gate", [said("Hej"), said("Stå still", 12)], at_minute(1))
  expect drafts(saved)[0].stage == :unsent(
    `{"language":"de","words":2,"turnaround_seconds":172800,"conversations":[{"name":"gate",`
      + `"lines":[{"id":"Hej","source":{"speaker":"Liv","text":"Hej","context":""}},`
      + `{"id":"Stå still","source":{"speaker":"Liv","text":"Stå still","context":""},`
      + `"max_length":12,"item":1,"hints":[]}]}]}`
  )
}

test "words that are on order take up room" {
  var saved = State.new()
  saved.record_edit("gate", [said("ett två tre")], at_minute(0))
  expect saved.place("first", drafts(saved)[0], at_minute(10))
  saved.record_edit("inn", [said("fyra fem")], at_minute(0))
  expect drafts(saved).is_empty()
}

test "a source that several lines share is ordered once, with their tightest limit" {
  var saved = State.new()
  saved.record_edit("gate", [said("Hej")], at_minute(0))
  saved.record_edit("inn", [said("Hej", 5)], at_minute(1))
  saved.record_edit("mill", [said("Hej", 9)], at_minute(2))
  sharing: limits.Limits =
    Map.of_pairs([(("gate", "Hej"), none), (("inn", "Hej"), 5), (("mill", "Hej"), 9)])
  expect drafts(saved)[0].open_items
    == [Item { number: 1, conversation: "gate", line: said("Hej", 5), limits: sharing }]
}

test "a draft is dropped if one of its conversations is edited before it's placed" {
  var saved = State.new()
  saved.record_edit("gate", [said("Hej")], at_minute(0))
  order = drafts(saved)[0]
  saved.record_edit("gate", [said("Nej")], at_minute(20))
  expect not saved.place("late", order, at_minute(10))
  expect saved.orders.size() == 0 and saved.memory.size() == 0
}

test "earlier work that can't be reused is ordered again, and attached as a hint" {
  var saved = State.new()
  saved.record_edit("gate", [said("God dag")], at_minute(0))
  expect saved.place("first", drafts(saved)[0], at_minute(10))
  _ = saved.receive(("anna", "first"), [orders.Delivery { item: 1, attempt: 1, text: "Guten Tag" }])

  similar = each(
    said("God kväll"),
    Line { id: "b", source: Source { speaker: "Ulf", text: "God dag" } },
    Line { id: "b", source: Source { speaker: "Liv", text: "God dag", context: "hånfullt" } },
    Line { ..said("God dag", 5), id: "b" },
  )

  saved.record_edit("gate", [said("God dag"), similar], at_minute(1))
  :unsent(document) = drafts(saved)[0].stage else panic("a draft is unsent")
  lines = json.decode<OrderDocument>(document).conversations[0].lines
  expect lines[0].item is none and lines[0].translation == "Guten Tag"
  expect lines[1].item == 1 and lines[1].hints is some([hint]) and hint.translation == "Guten Tag"
}

test "a large batch is several orders" {
  var saved = State.new()
  for number in 0..101 {
    saved.record_edit("{number}", [said("{number}")], at_minute(0))
  }

  agency = Roster { translators: [Translator { name: "big", languages: ["de"], capacity: 999 }] }
  batch = draft_batch(saved, agency, at_minute(10), 48h)
  expect batch.orders.map(order => order.open_items.size) == [50, 50, 1]
}

fn document_of(order: Order) -> OrderDocument {
  :unsent(document) = order.stage else panic("a draft is unsent")
  json.decode<OrderDocument>(document)
}

test "a hint is the latest translation in the order's own language" {
  var saved = State.new()
  french = Roster { translators: [Translator { name: "anna", languages: ["fr"], capacity: 4 }] }
  for (agency, limit, text) in [(team, 9, "Guten Tag"), (team, 5, "Moin"), (french, 9, "Bonjour")] {
    saved.record_edit("gate", [said("God dag", limit)], at_minute(0))
    expect saved.place(text, draft_batch(saved, agency, at_minute(0), 48h).orders[0], at_minute(0))
    _ = saved.receive(("anna", text), [orders.Delivery { item: 1, attempt: 1, text }])
  }

  saved.record_edit("gate", [said("God kväll")], at_minute(0))
  shown = document_of(drafts(saved)[0]).conversations[0].lines[0]
  expect shown.hints is some([hint]) and hint.translation == "Moin"
}

type Few = Int where 1 <= it <= 4

// If it didn't, a delivery would be published for a line that the translator never saw.
test "a document shows each item under its own number, with the tightest limit" (
  conversations: [[(Few, Few?); 3]; 3],
) {
  var saved = State.new(), all_lines = List<Line>()
  for number, drawn in conversations {
    var lines = List<Line>()
    for id, (text, limit) in drawn { lines.push(Line { ..said("{text}", limit), id: "{id}" }) }
    saved.record_edit("{number}", lines, at_minute(0))
    all_lines += lines
  }

  [order] = drafts(saved) else panic("four words fit in one order")
  var shown = List<(Int, Text, Line)>()
  for script in document_of(order).conversations {
    for ScriptLine { id, source, max_length, item, .. } in script.lines {
      number = item else continue
      shown.push((number, script.name, Line { id, source, max_length }))
      expect max_length
        == all_lines.filter(it => it.source == source).filter_map(it => it.max_length).min()
    }
  }

  expect shown == order.open_items.map(it => (it.number, copy it.conversation, copy it.line))
}

const agency_of_three = Roster {
  translators: [
    Translator { name: "anna", languages: ["de", "fr"], capacity: 8 },
    Translator { name: "bo", languages: ["de"], capacity: 3 },
    Translator { name: "cia", languages: ["de", "fr"], capacity: 2 },
  ],
}

type Place = gate | inn

// `write` gives a conversation that many lines. The others pick one of the open orders.
type Event =
  | write(Place, Few)
  | remove_file(Place)
  | break_file(Place)
  | cancel(Few)
  | cancel_all
  | deliver(Few)
  | refuse(Few)
  | accept(Few)

// A plain model of one conversation in one language: who's passed over for it, and whether it's to
// be ordered alone.
data Work {
  name: Text,
  language: Text,
  lines: List<Line> = [],
  passed_over: List<Text> = [],
  is_alone: Bool = false,
}

fn Work.words_left(self, saved: State) -> Int {
  @lines.count(line => saved.entry(line.source).needs_order(line, @language))
}

fn Work.holders(self, open: [Order]) -> List<Text> {
  open
    .filter(
      it => it.language == @language and it.open_items.any(item => item.conversation == @name)
    )
    .map(it => copy it.translator)
}

// Returns who should be given the work now, if anyone.
fn Work.hand_out(edit self, saved: State, edit rooms: Map<Text, Int>) -> List<Text> {
  words = @words_left(saved)
  if words == 0 or saved.has_recorded(@name, none) { return [] }

  able: List<Text> = agency_of_three.translators
    .filter(it => it.languages.any(offered => offered == @language) and words <= it.capacity)
    .map(it => "{it.name}")
  working = able.filter(it => @holders(saved.orders.all().values()).has(it))
  untried = able.filter(it => not @passed_over.has(it))
  choices = [working, untried, able].filter(it => not it.is_empty())[0]
  chosen = choices.sorted_by(it => -rooms[it])[0]
  has_room = words <= rooms[chosen]
  rooms[chosen] = max(rooms[chosen] - words, 0)
  if untried.is_empty() { @passed_over = [] }
  if has_room { [chosen] } else { [] }
}

fn State.undergo(edit self, event: Event, edit model: List<Work>) {
  keys = @orders.all().keys()
  picked = if event is :cancel(n) | :deliver(n) | :refuse(n) | :accept(n) and not keys.is_empty() {
    copy keys[n % keys.size..][..1]
  } else {
    copy keys
  }

  match event {
    :write(place, _) | :remove_file(place) => {
      count = if event is :write(_, size) { size } else { 0 }
      lines = List.filled_by(count, number => said("{place.name}{number}"))
      @record_edit(place.name, lines, at_minute(0))
      for edit work in model {
        if work.name == place.name { work.lines = lines }
      }
    }
    :break_file(place) => @record_edit(place.name, none, at_minute(0))
    :cancel(_) | :cancel_all => for key in picked {
      for edit work in model { work.passed_over += work.holders([@open_order(key)]) }
      @release(key, Set())
    }
    :refuse(_) | :accept(_) => for key in picked {
      order = @open_order(key)
      if order.stage is :sent(_) { continue }
      for edit work in model {
        if work.holders([order]).is_empty() { continue }
        work.is_alone = event is :refuse(_)
        if work.is_alone { work.passed_over.push(order.translator) }
      }

      if event is :refuse(_) { @release_refused(key) } else { @mark_sent(key, at_minute(0)) }
    }
    :deliver(_) => for key in picked {
      item = @open_order(key).open_items[0].number
      _ = @receive(key, [orders.Delivery { item, attempt: 1, text: "Ja" }])
    }
  }
}

test "through any history, a conversation goes to the right translator, alone or not" (
  sizes: (Few, Few),
  events: [(Event, Bool); 24],
) {
  var saved = State.new(), model = List<Work>()
  for place in Place.all {
    for language in ["de", "fr"] { model.push(Work { name: place.name, language }) }
  }

  opening: List<(Event, Bool)> = [(:write(:gate, sizes.0), false), (:write(:inn, sizes.1), true)]
  for step, (event, is_batch_due) in opening + events {
    saved.undergo(event, edit model)
    open = saved.orders.all().values()
    for edit work in model {
      if work.words_left(saved) == 0 and work.holders(open).is_empty() {
        (work.passed_over, work.is_alone) = ([], false)
      }
    }

    if not is_batch_due { continue }
    var rooms = Map.of(agency_of_three.translators, it => ("{it.name}", Int(it.capacity)))
    for order in open { rooms[order.translator] -= order.open_items.size }
    batch = draft_batch(saved, agency_of_three, at_minute(0), 48h)
    saved.give_another_chance(batch.tried_by_all)
    for edit work in model {
      expect work.hand_out(saved, edit rooms) == work.holders(batch.orders)
    }

    for order in batch.orders {
      theirs = model.filter(it => {
        it.language == order.language and it.holders(batch.orders).has(order.translator)
      })

      sharing = if theirs.any(it => it.is_alone) { 1 } else { theirs.size }
      expect order.conversations().size == sharing
    }

    for at, order in batch.orders { expect saved.place("{step}.{at}", order, at_minute(0)) }
  }
}

test "a draft is dropped if its translator is passed over before it's placed" {
  var saved = State.new()
  saved.record_edit("gate", [said("Hej")], at_minute(0))
  first = draft_batch(saved, agency_of_three, at_minute(0), 48h).orders[0]
  expect saved.place("first", first, at_minute(0))
  saved.record_edit("gate", [said("Hej"), said("Nej")], at_minute(0))
  rest = draft_batch(saved, agency_of_three, at_minute(0), 48h).orders[0]
  saved.release(("anna", "first"), Set())
  expect rest.translator == "anna" and not saved.place("rest", rest, at_minute(0))
}

// Has an order of this conversation's lines refused.
fn State.suffer_refusal(edit self, name: Str, line: Line) {
  @record_edit(name, [line], at_minute(0))
  expect @place("refused", drafts(self)[0], at_minute(0))
  @release_refused(("anna", "refused"))
  @give_another_chance(draft_batch(self, team, at_minute(0), 48h).tried_by_all)
}

test "the conversations on each side of one that's ordered alone still share an order" {
  var saved = State.new()
  saved.suffer_refusal("inn", said("Fult"))
  for name in ["gate", "mill"] { saved.record_edit(name, [said(name)], at_minute(0)) }
  expect drafts(saved).map(texts) == [["Fult"], ["gate", "mill"]]
}

test "orders come by translator, then by language, and then with those that are alone first" {
  var saved = State.new()
  saved.suffer_refusal("mill", said("Fult"))
  for name in ["gate", "inn"] { saved.record_edit(name, [said(name)], at_minute(0)) }
  agency = Roster {
    translators: [
      Translator { name: "cia", languages: ["it"], capacity: 9 },
      Translator { name: "bo", languages: ["fr", "de"], capacity: 9 },
    ],
  }

  batch = draft_batch(saved, agency, at_minute(0), 48h)
  expect batch.orders.map(it => "{it.translator} {it.language}: {texts(it).join(" ")}")
    == ["cia it: gate inn Fult", "bo fr: gate inn Fult", "bo de: Fult", "bo de: gate inn"]
}

test "a shared draft is dropped if part of one of its conversations is refused before it's placed" {
  var saved = State.new()
  saved.record_edit("gate", [said("Fult")], at_minute(0))
  expect saved.place("first", drafts(saved)[0], at_minute(0))
  saved.record_edit("gate", [said("Fult"), said("Hej")], at_minute(0))
  expect saved.place("second", drafts(saved)[0], at_minute(0))

  // Anna may still have the rest, since she has the second order.
  saved.record_edit("gate", [said("Fult"), said("Hej"), said("Nej")], at_minute(0))
  is_shared = each(true, false)
  if is_shared { saved.record_edit("inn", [said("Öl")], at_minute(0)) }
  late = drafts(saved)[0]
  saved.release_refused(("anna", "first"))
  expect saved.place("late", late, at_minute(0)) == not is_shared
}

test "after another chance, a conversation is ordered alone until it has nothing left to order" {
  var saved = State.new()
  saved.suffer_refusal("gate", said("Fult"))
  expect saved.passed_over.size() == 0
  event = each("reworded", "broken", "removed", "corrected", "translated for another")
  match event {
    "reworded" => saved.record_edit("gate", [said("Fint")], at_minute(0))
    "broken" => saved.record_edit("gate", none, at_minute(0))
    "removed" => saved.record_edit("gate", [], at_minute(0))
    "corrected" => {
      _ = saved.record_reviews(reviewed("Fult", [correction("Pfui")]))
    }
    else => {
      saved.record_edit("gate", [said("Fult", 9)], at_minute(20))
      saved.record_edit("inn", [said("Fult")], at_minute(0))
      expect saved.place("inn", drafts(saved)[0], at_minute(0))
      _ = saved.receive(("anna", "inn"), [orders.Delivery { item: 1, attempt: 1, text: "Pfui" }])
    }
  }

  expect saved.is_ordered_alone("gate", "de") == (event is "reworded" | "broken")
}

test "nobody is passed over for a conversation that had no line released" {
  var saved = State.new()
  for name in ["gate", "inn"] { saved.record_edit(name, [said(name)], at_minute(0)) }
  expect saved.place("first", drafts(saved)[0], at_minute(0))
  saved.release(("anna", "first"), kept: Set.of([1]))
  expect saved.passed_over.all().to_list() == [(("inn", "de"), ["anna"])]
}

test "a conversation starts afresh when its last line is translated for another" {
  var saved = State.new()
  for name in ["gate", "inn"] { saved.record_edit(name, [said("Hej")], at_minute(0)) }
  expect saved.place("first", drafts(saved)[0], at_minute(0))
  saved.release(("anna", "first"), Set())
  saved.record_edit("gate", [said("Hej", 9)], at_minute(20))
  expect saved.place("second", drafts(saved)[0], at_minute(0))
  expect saved.passed_over_for("gate", "de") == ["anna"]

  _ = saved.receive(("anna", "second"), [orders.Delivery { item: 1, attempt: 1, text: "Hallo" }])
  expect saved.passed_over.size() == 0
}

test "a correction spares just the lines that it fits an order, until it's removed" {
  var saved = State.new()
  saved.record_edit("gate", [said("Hej")], at_minute(0))
  saved.record_edit("inn", [said("Hej", 4)], at_minute(1))
  expect saved.record_reviews(reviewed("Hej", [correction("Hallo")])) == ["gate", "inn"]
  expect drafts(saved)[0].conversations().keys() == ["inn"]

  expect saved.record_reviews(reviewed("Hej", [])) == ["gate", "inn"]
  expect drafts(saved)[0].conversations().keys() == ["gate"] and saved.review_files.size() == 0
}

test "a draft is dropped if a review in its language changes or breaks before it's placed" {
  var saved = State.new()
  saved.record_edit("gate", [said("Hej")], at_minute(0))
  _ = saved.record_reviews(reviewed("Hej", [mark("Helo")]))
  order = drafts(saved)[0]
  findings = each(
    reviewed("Hej", [correction("Hallo")]),
    reviewed("Hej", [mark("Halo")]),
    Findings { language: "de", is_broken: true },
    Findings { ..reviewed("Hej", []), language: "fr", is_broken: true },
  )

  _ = saved.record_reviews(findings)
  expect saved.place("late", order, at_minute(0)) == (findings.language == "fr")
}

test "work in a held language takes none of a translator's room" {
  var saved = State.new()
  saved.record_edit("gate", [said("1 2 3 4 5")], at_minute(0))
  _ = saved.record_reviews(Findings { language: "de", is_broken: true })
  batch = draft_batch(saved, agency_of_three, at_minute(0), 48h)
  expect batch.orders.map(it => copy it.language) == ["fr"]
}

test "a conversation starts afresh when its last line is corrected" {
  var saved = State.new()
  saved.record_edit("gate", [said("Hej")], at_minute(0))
  expect saved.place("first", drafts(saved)[0], at_minute(0))
  saved.release(("anna", "first"), Set())
  if each(false, true) { saved.record_edit("gate", none, at_minute(0)) }
  _ = saved.record_reviews(reviewed("Hej", [correction("")]))
  expect saved.passed_over_for("gate", "de") == ["anna"]

  _ = saved.record_reviews(reviewed("Hej", [correction("Hallo")]))
  expect saved.passed_over.size() == 0
}
