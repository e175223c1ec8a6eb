import ../drafting
import ../roster { Roster, Translator }
import ../samples { at_minute, mark, reviewed, said }

test "an item that was saved without its limits takes the ordered one as its line's" {
  (ordered, current, counted) = each(
    (3, said("Hej", 4), 4),
    (9, said("Hej", 4), 4),
    (3, said("Nej", 9), 3),
    (3, Line { ..said("Hej", 9), id: "other" }, 3),
  )

  var saved = with_order(said("Hej", ordered))
  expect saved.open_order(("anna", "first")).open_items[0].limits is none
  saved.write(current)
  reason = "it has 5 characters, but the limit is {counted}"
  expect saved.deliver("Hallo").rejections == [Rejection { item: 1, attempt: 1, reasons: [reason] }]
}

test "an item that was saved without its limits still follows its line's last one" {
  var saved = with_order(said("Hej", 9))
  saved.write(said("Hej", 4))
  saved.write(said("Nej", 9))
  expect saved.deliver("Hallo").rejections[0].reasons == ["it has 5 characters, but the limit is 4"]
}

test "a lost line's last limit is kept until no language has its source on order" {
  var saved = State.new()
  saved.write(said("Hej", 9))
  both = Roster { translators: [Translator { name: "anna", languages: ["de", "fr"], capacity: 9 }] }
  for order in drafting.draft_batch(saved, both, at_minute(0), 48h).orders {
    expect saved.place(order.language, order, at_minute(0))
  }

  for line in [said("Hej", 4), said("Nej"), said("Halt")] { saved.write(line) }
  for language in ["de", "fr"] {
    key: OrderKey = ("anna", language)
    expect saved.lost_lines.size() == 1
    expect saved.receive(key, [Delivery { item: 1, attempt: 1, text: "Hallo" }]).accepted == 0
    if each(true, false) {
      expect saved.receive(key, [Delivery { item: 1, attempt: 2, text: "Moin" }]).accepted == 1
    } else {
      saved.release(key, Set())
    }
  }

  expect saved.lost_lines.size() == 0
}

test "a marked delivery is sent back without waiting for a limit that a typo hides" {
  var saved = with_order(said("Hej"))
  saved.record_edit("inn", [said("Hej", 3)], at_minute(0))
  saved.record_edit("inn", none, at_minute(0))
  _ = saved.record_reviews(reviewed("Hej", [mark("Halo")]))
  expect saved.deliver("Halo").rejections
    == [Rejection { item: 1, attempt: 1, reasons: ["a reviewer marked it wrong"] }]
}

type Place = shop | inn
type Slot = top | bottom
type SmallLimit = Int where 1 <= it <= 5

// What the writers can make of one line. The same ids are used in both conversations.
type Wording = buy(SmallLimit?) | reworded(SmallLimit?) | removed
type Game = Map<(Place, Slot), Wording>

fn State.write_game(edit self, game: Game) {
  for place in Place.all {
    lines = Slot.all.filter_map(slot => match try game.get((place, slot)) {
      :buy(limit) => Line { ..said("Köp", limit), id: slot.name }
      :reworded(limit) => Line { ..said("Sälj", limit), id: slot.name }
      :removed => none
    })

    @record_edit(place.name, lines, at_minute(0))
    if lines.is_empty() { @forget(place.name) }
  }
}

// `last_seen` starts as the game that was ordered, and follows the lines that said "Köp" in it.
fn note_wording(edit last_seen: Game, line: (Place, Slot), wording: Wording) {
  if wording is :buy(_) and last_seen.get(line) is some(:buy(_)) { last_seen[line] = wording }
}

// The limits that a translation of "Köp" has to fit, worked out a line at a time.
fn limits_that_count(last_seen: Game, now: Game) -> List<SmallLimit> {
  now.filter_map((line, wording) => match (last_seen.get(line), wording) {
    (_, :buy(limit)) => limit
    (some(:buy(limit)), _) => limit
    else => none
  })
}

test "after any edits, a delivery is held to just the limits that count" (
  first_limit: SmallLimit?,
  before: [(Place, Slot, Wording); 4],
  after: [(Place, Slot, Wording); 6],
) {
  var game = Game(), saved = State.new()
  for (place, slot, wording) in before { game[(place, slot)] = wording }
  game[(:shop, :top)] = :buy(first_limit)
  var last_seen = copy game
  saved.write_game(game)
  order = saved.next_orders()[0]
  expect saved.place("first", order, at_minute(0))
  item = order.open_items.first_where(it => it.line.source.text == "Köp") else panic("it's ordered")

  for (place, slot, wording) in after {
    game[(place, slot)] = wording
    note_wording(edit last_seen, (place, slot), wording)
    saved.write_game(game)
    tightest = limits_that_count(last_seen, game).min()
    for length in 1..=6 {
      var tried = copy saved
      delivery = Delivery { item: item.number, attempt: 1, text: "x".repeat(length) }
      receipt = tried.receive(("anna", "first"), [delivery])
      if tightest is some(limit) and length > limit {
        expect receipt.rejections.map(it => copy it.reasons)
          == [["it has {length} characters, but the limit is {limit}"]]
      } else {
        expect receipt.accepted == 1
      }

      // Whatever became of the delivery, the line isn't paid for again.
      ordered_next = tried.next_orders().flat_map(it => copy it.open_items)
      expect ordered_next.all(it => it.line.source.text != "Köp")
    }
  }
}

test "a typo may put off a delivery's verdict, but never changes it" (
  first_limit: SmallLimit?,
  edits: [(Place, Slot, Wording); 4],
  broken: [Place; 2],
) {
  var game = Game(), saved = State.new()
  game[(:shop, :top)] = :buy(first_limit)
  var last_seen = copy game
  saved.write_game(game)
  expect saved.place("first", saved.next_orders()[0], at_minute(0))
  for (place, slot, wording) in edits { game[(place, slot)] = wording }
  for line, wording in game { note_wording(edit last_seen, line, wording) }
  saved.write_game(game)
  for place in broken {
    if not saved.has_recorded(place.name, none) {
      saved.record_edit(place.name, none, at_minute(0))
    }
  }

  for length in 1..=6 {
    var tried = copy saved
    receipt = tried.deliver("x".repeat(length))
    if limits_that_count(last_seen, game).any(limit => length > limit) {
      expect receipt.accepted == 0
    } else if first_limit is some(ordered) and length > ordered {
      expect receipt.rejections.is_empty()
    } else {
      expect receipt.accepted == 1
    }
  }
}

test "a line that's edited back with the limit that it last had isn't ordered twice" (
  history: [SmallLimit?; 3],
  length: SmallLimit,
) {
  var saved = State.new()
  saved.write(said("Köp", history[0]))
  expect saved.place("first", saved.next_orders()[0], at_minute(0))
  for limit in history[1..] {
    saved.write(said("Köp", limit))
    if each(false, true) { saved.record_edit("gate", none, at_minute(0)) }
    saved.write(said("Sälj"))
  }

  last_limit = history[2]
  is_too_long = last_limit is some(limit) and length > limit
  expect saved.deliver("x".repeat(length)).rejections.size == Int(is_too_long)
  saved.write(said("Köp", last_limit))
  expect saved.next_orders().is_empty()
}
