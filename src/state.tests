import ./drafting
import ./roster { Roster, Translator }
import ./reviews { Review }
import ./samples { at_minute, correction, mark, reviewed, said }

fn State.write(edit self, line: Line) { @record_edit("gate", [line], at_minute(0)) }

fn State.order(edit self, id: Str, line: Line) {
  item = Item { number: 1, conversation: "gate", line }
  order = Order { translator: "anna", language: "de", open_items: [item], stage: :unsent("") }
  expect @place(id, order, at_minute(0))
}

test "the store's rule refuses a second order for a line" {
  var saved = State.new()
  saved.write(said("Hej"))
  for (id, is_allowed) in [("first", true), ("second", false)] {
    before = copy saved
    saved.order(id, said("Hej"))
    expect orders_only_what_is_needed(before, saved) == is_allowed
  }
}

fn with_order(line: Line) -> State {
  var saved = State.new()
  saved.write(line)
  saved.order("first", line)
  saved
}

test "the store's rule refuses an order that has a source twice" {
  var saved = State.new()
  saved.write(said("Hej"))
  before = copy saved
  open_items = [1, 2].map(number => Item { number, conversation: "gate", line: said("Hej") })
  order = Order { translator: "anna", language: "de", open_items, stage: :unsent("") }
  expect saved.place("first", order, at_minute(0))
  expect not orders_only_what_is_needed(before, saved)
}

type Alteration = translator | language | document | number | text

test "the store's rule refuses to alter a saved order" {
  alteration = each(Alteration.all)
  var saved = with_order(said("Hej"))
  before = copy saved
  saved.edit_order(("anna", "first"), order => match alteration {
    :translator => order.translator = "bert"
    :language => order.language = "fr"
    :document => order.stage = :unsent("other")
    :number => order.open_items[0].number = 2
    :text => order.open_items[0].line.source.text = "Nej"
  })

  expect not orders_are_final(before, saved)
}

fn State.deliver(edit self, text: Str) -> Receipt {
  @receive(("anna", "first"), [Delivery { item: 1, attempt: 1, text }])
}

test "an item that was saved without its limits takes the ordered one as its line's" {
  (ordered, current, counted) = each(
    (3, said("Hej", 4), 4),
    (9, said("Hej", 4), 4),
    (3, said("Nej", 9), 3),
    (3, Line { ..said("Hej", 9), id: "other" }, 3),
  )

  var saved = with_order(said("Hej", ordered))
  expect saved.open_order(("anna", "first")).open_items[0].limits is none
  saved.write(current)
  reason = "it has 5 characters, but the limit is {counted}"
  expect saved.deliver("Hallo").rejections == [Rejection { item: 1, attempt: 1, reasons: [reason] }]
}

test "an item that was saved without its limits still follows its line's last one" {
  var saved = with_order(said("Hej", 9))
  saved.write(said("Hej", 4))
  saved.write(said("Nej", 9))
  expect saved.deliver("Hallo").rejections[0].reasons == ["it has 5 characters, but the limit is 4"]
}

test "an attempt is judged afresh until the portal has confirmed that it's sent back" {
  var saved = with_order(said("Hej", 4))
  rejections = saved.deliver("Hallo").rejections
  expect rejections.size == 1

  is_confirmed = each(true, false)
  if is_confirmed {
    saved.edit_order(("anna", "first"), it => it.mark_sent_back(rejections))
  }

  saved.write(said("Hej", 5))
  receipt = saved.deliver("Hallo")
  expect receipt.rejections.is_empty() and receipt.accepted == if is_confirmed { 0 } else { 1 }
}

test "a translation of outdated text closes its order, and is kept but not published" {
  var saved = with_order(said("Hej"))
  saved.write(said("Nej"))
  expect saved.deliver("Hallo") == Receipt { accepted: 1, outdated: 1 }
  expect saved.entry(said("Hej").source).reusable(said("Hej"), "de") == "Hallo"
  expect saved.orders.size() == 0
}

test "only the latest attempt at an ordered item counts, wherever it's listed" {
  var saved = with_order(said("Hej"))
  _ = saved.receive(("anna", "first"), [
    Delivery { item: 1, attempt: 2, text: "Hallo" },
    Delivery { item: 1, attempt: 1, text: "Halo" },
    Delivery { item: -7, attempt: 3, text: "Nein" },
  ])

  expect saved.entry(said("Hej").source).translations.map(it => copy it.text) == ["Hallo"]
}

test "the store's rule refuses to lose a translation" {
  var saved = with_order(said("Hej"))
  _ = saved.deliver("Hallo")
  before = copy saved
  key = memory.key(said("Hej").source)
  if each(true, false) {
    saved.memory.remove(key)
  } else {
    saved.memory.put(key, Entry(said("Hej").source))
  }

  expect not keeps_translations(before, saved)
}

type Place = shop | inn
type Slot = top | bottom
type SmallLimit = Int where 1 <= it <= 5

// What the writers can make of one line. The same ids are used in both conversations.
type Wording = buy(SmallLimit?) | reworded(SmallLimit?) | removed
type Game = Map<(Place, Slot), Wording>

fn State.write_game(edit self, game: Game) {
  for place in Place.all {
    lines = Slot.all.filter_map(slot => match try game.get((place, slot)) {
      :buy(limit) => Line { ..said("Köp", limit), id: slot.name }
      :reworded(limit) => Line { ..said("Sälj", limit), id: slot.name }
      :removed => none
    })

    @record_edit(place.name, lines, at_minute(0))
    if lines.is_empty() { @forget(place.name) }
  }
}

// `last_seen` starts as the game that was ordered, and follows the lines that said "Köp" in it.
fn note_wording(edit last_seen: Game, line: (Place, Slot), wording: Wording) {
  if wording is :buy(_) and last_seen.get(line) is some(:buy(_)) { last_seen[line] = wording }
}

// The limits that a translation of "Köp" has to fit, worked out a line at a time.
fn limits_that_count(last_seen: Game, now: Game) -> List<SmallLimit> {
  now.filter_map((line, wording) => match (last_seen.get(line), wording) {
    (_, :buy(limit)) => limit
    (some(:buy(limit)), _) => limit
    else => none
  })
}

fn State.next_orders(self) -> List<Order> {
  team = Roster { translators: [Translator { name: "anna", languages: ["de"], capacity: 9 }] }
  drafting.draft_batch(self, team, at_minute(0), 48h).orders
}

test "after any edits, a delivery is held to just the limits that count" (
  first_limit: SmallLimit?,
  before: [(Place, Slot, Wording); 4],
  after: [(Place, Slot, Wording); 6],
) {
  var game = Game(), saved = State.new()
  for (place, slot, wording) in before { game[(place, slot)] = wording }
  game[(:shop, :top)] = :buy(first_limit)
  var last_seen = copy game
  saved.write_game(game)
  order = saved.next_orders()[0]
  expect saved.place("first", order, at_minute(0))
  item = order.open_items.first_where(it => it.line.source.text == "Köp") else panic("it's ordered")

  for (place, slot, wording) in after {
    game[(place, slot)] = wording
    note_wording(edit last_seen, (place, slot), wording)
    saved.write_game(game)
    tightest = limits_that_count(last_seen, game).min()
    for length in 1..=6 {
      var tried = copy saved
      delivery = Delivery { item: item.number, attempt: 1, text: "x".repeat(length) }
      receipt = tried.receive(("anna", "first"), [delivery])
      if tightest is some(limit) and length > limit {
        expect receipt.rejections.map(it => copy it.reasons)
          == [["it has {length} characters, but the limit is {limit}"]]
      } else {
        expect receipt.accepted == 1
      }

      // Whatever became of the delivery, the line isn't paid for again.
      ordered_next = tried.next_orders().flat_map(it => copy it.open_items)
      expect ordered_next.all(it => it.line.source.text != "Köp")
    }
  }
}

test "a typo may put off a delivery's verdict, but never changes it" (
  first_limit: SmallLimit?,
  edits: [(Place, Slot, Wording); 4],
  broken: [Place; 2],
) {
  var game = Game(), saved = State.new()
  game[(:shop, :top)] = :buy(first_limit)
  var last_seen = copy game
  saved.write_game(game)
  expect saved.place("first", saved.next_orders()[0], at_minute(0))
  for (place, slot, wording) in edits { game[(place, slot)] = wording }
  for line, wording in game { note_wording(edit last_seen, line, wording) }
  saved.write_game(game)
  for place in broken {
    if not saved.has_recorded(place.name, none) {
      saved.record_edit(place.name, none, at_minute(0))
    }
  }

  for length in 1..=6 {
    var tried = copy saved
    receipt = tried.deliver("x".repeat(length))
    if limits_that_count(last_seen, game).any(limit => length > limit) {
      expect receipt.accepted == 0
    } else if first_limit is some(ordered) and length > ordered {
      expect receipt.rejections.is_empty()
    } else {
      expect receipt.accepted == 1
    }
  }
}

test "a line that's edited back with the limit that it last had isn't ordered twice" (
  history: [SmallLimit?; 3],
  length: SmallLimit,
) {
  var saved = State.new()
  saved.write(said("Köp", history[0]))
  expect saved.place("first", saved.next_orders()[0], at_minute(0))
  for limit in history[1..] {
    saved.write(said("Köp", limit))
    if each(false, true) { saved.record_edit("gate", none, at_minute(0)) }
    saved.write(said("Sälj"))
  }

  last_limit = history[2]
  is_too_long = last_limit is some(limit) and length > limit
  expect saved.deliver("x".repeat(length)).rejections.size == Int(is_too_long)
  saved.write(said("Köp", last_limit))
  expect saved.next_orders().is_empty()
}

test "a lost line's last limit is kept until no language has its source on order" {
  var saved = State.new()
  saved.write(said("Hej", 9))
  both = Roster { translators: [Translator { name: "anna", languages: ["de", "fr"], capacity: 9 }] }
  for order in drafting.draft_batch(saved, both, at_minute(0), 48h).orders {
    expect saved.place(order.language, order, at_minute(0))
  }

  for line in [said("Hej", 4), said("Nej"), said("Halt")] { saved.write(line) }
  for language in ["de", "fr"] {
    key: OrderKey = ("anna", language)
    expect saved.lost_lines.size() == 1
    expect saved.receive(key, [Delivery { item: 1, attempt: 1, text: "Hallo" }]).accepted == 0
    if each(true, false) {
      expect saved.receive(key, [Delivery { item: 1, attempt: 2, text: "Moin" }]).accepted == 1
    } else {
      saved.release(key, Set())
    }
  }

  expect saved.lost_lines.size() == 0
}

test "edits that change no limit are recorded at once, however much is on order" {
  size = 20_000
  var saved = State.new()
  saved.record_edit("saga", List.filled_by(size, number => said("{number}", 5)), at_minute(0))
  for number in 0..size {
    saved.record_edit("{number}", [said("{number}")], at_minute(1))
  }

  agency = Roster { translators: [Translator { name: "anna", languages: ["de"], capacity: size }] }
  order = drafting.draft_batch(saved, agency, at_minute(0), 48h).orders[0]
  expect saved.place("first", order, at_minute(0))

  for number in 0..size { saved.record_edit("{number}", [said("Nej")], at_minute(2)) }
  expect saved.open_order(("anna", "first")) == order
}

type Sweep = other_line | limit | rewording | new_id | removal | typo

// Work that grows with the square of the conversations runs out of time here.
test "any edit to many conversations that share a line on order is recorded at once" {
  set_time_limit(120s)
  size = 10_000
  var saved = State.new()
  for number in 0..size { saved.record_edit("{number}", [said("Ja", 4)], at_minute(0)) }
  expect saved.place("first", saved.next_orders()[0], at_minute(0))
  for number in 0..size { saved.record_edit("{number}", [said("Ja", 5)], at_minute(0)) }

  edited: List<Line>? = match each(Sweep.all) {
    :other_line => [said("Ja", 5), said("Nej")]
    :limit => [said("Ja", 6)]
    :rewording => [Line { ..said("Nej"), id: "Ja" }]
    :new_id => [Line { ..said("Ja", 9), id: "new" }]
    :removal => []
    :typo => none
  }

  for number in 0..size { saved.record_edit("{number}", edited, at_minute(0)) }
  limit = if edited == [said("Ja", 6)] { 6 } else { 5 }
  expect saved.deliver("x".repeat(limit + 1)).accepted == 0
  expect saved.deliver("x".repeat(limit)).accepted == 1
}

type Verdict = accepted | sent_back | not_yet_sent_back | not_yet_accepted

// Work that grows with the square of a conversation's size runs out of time here.
test "a huge conversation is ordered and checked at once, whatever the verdict" {
  set_time_limit(120s)
  verdict = each(Verdict.all)
  size = 60_000
  lines = List.filled_by(size, number => said("{number}", 5))
  var saved = State.new()
  saved.record_edit("saga", lines, at_minute(0))
  agency = Roster { translators: [Translator { name: "anna", languages: ["de"], capacity: size }] }
  order = drafting.draft_batch(saved, agency, at_minute(0), 48h).orders[0]
  expect saved.place("first", order, at_minute(0))

  if verdict is :not_yet_sent_back { saved.record_edit("saga", none, at_minute(0)) }
  if verdict is :not_yet_accepted {
    saved.record_edit("echo", lines.map(line => Line { ..line, max_length: 4 }), at_minute(0))
    saved.record_edit("echo", none, at_minute(0))
  }

  text = if verdict is :accepted | :not_yet_accepted { "Zeile" } else { "Zeilen" }
  deliveries = order.open_items.map(item => Delivery { item: item.number, attempt: 1, text })
  receipt = saved.receive(("anna", "first"), deliveries)
  expect size == match verdict {
    :accepted => receipt.accepted
    :sent_back => receipt.rejections.size
    else => receipt.undecided.size
  }
}

test "a marked delivery is sent back without waiting for a limit that a typo hides" {
  var saved = with_order(said("Hej"))
  saved.record_edit("inn", [said("Hej", 3)], at_minute(0))
  saved.record_edit("inn", none, at_minute(0))
  _ = saved.record_reviews(reviewed("Hej", [mark("Halo")]))
  expect saved.deliver("Halo").rejections
    == [Rejection { item: 1, attempt: 1, reasons: ["a reviewer marked it wrong"] }]
}

type Repeated = correction | mark | both | commented_correction | correction_and_mark

fn Repeated.entries(self, number: Int, file: Str) -> List<Review> {
  match self {
    :correction => [correction("Hallo", file)]
    :mark => [mark("Hallo", "Typo", file)]
    :both => [Review { ..correction("Hallo", file), wrong: "Halo" }]
    :commented_correction => [Review { ..correction("Hallo", file), comment: "{number}" }]
    :correction_and_mark => [correction("Hallo", file), mark("Hallo", "Typo", file)]
  }
}

// Work that grows with the repeats, for each line or each file, runs out of time here.
test "however an entry is repeated, it's saved at once, and costs no more for each line" {
  set_time_limit(120s)
  (repeated, files) = (each(Repeated.all), each(1, 20_000))
  var saved = State.new(), findings = Findings { language: "de" }, line = said("Hej")
  for number in 0..20_000 {
    file = "import{number % files}.json"
    edit found = findings.changed_files.get_or_insert(file, Reviews())
    found.get_or_insert(line.source, []).append(repeated.entries(number, file))
  }

  _ = saved.record_reviews(findings)
  _ = saved.record_reviews(reviewed("Hej", [correction("Moin"), mark("Hallo", "Typo")]))
  for _ in 0..20_000 {
    entry = saved.entry(line.source)
    expect entry.reusable(line, "de") == "Moin" and entry.needs_order(line, "fr")
    expect entry.refused_corrections(line, "de").map(it => it.count("marked it wrong"))
      == if repeated is :mark { [] } else { [1] }
  }
}
