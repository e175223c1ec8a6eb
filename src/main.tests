// These tests run the real main on a simulated machine.
import json
import server/scenarios {
  Peers, consistently, peer_address, power_loss, remove_file, run_command, set_disk_fault, wait,
  write_file,
}
import ./reviews { Review }
import ./samples { correction, mark, review_file, said }
import ./scenarios/helpers/disk_changes { deny, rename }
import ./scenarios/helpers/fake_portal { FakePortal }
import ./scenarios/helpers/game_files {
  published, remove_review, write_limited, write_lines, write_review,
}
import ./scenarios/helpers/review_model
import ./scenarios/helpers/starts {
  Setup, a_moment, a_while, start_and_order, start_and_publish, start_worker, with_reviews,
}
import ./scenarios/helpers/studio { Edit, Limit, Phrase, Place, Quality, Studio }
import ./scenarios/helpers/translators {
  both_languages, hand_in, hand_in_owed, hire, orders_in, rejection,
}

with Peers = FakePortal {}

pub const team_file = `{"translators": [`
  + `{"name": "anna", "languages": ["de"], "capacity": 10},`
  + `{"name": "luc", "languages": ["fr"], "capacity": 10}]}`

pub fn in_studio(story: fn()) {
  scenarios.run(
    main,
    autostart: false,
    settings: ["PORTAL_URL={peer_address("portal")}", "PORTAL_TOKEN=sesame"],
    files: [
      ("dialogue/notes.txt", "not dialogue"),
      ("reviews/notes.txt", "not a language"),
      ("team.json", team_file),
    ],
    story,
  )
}

test "a second worker can't use the same data" with scenarios {
  in_studio(() => {
    first = start_worker()
    wait(1s)
    expect run_command(Setup {}.arguments()).exit_code == 3
    expect first.exit_code() is none
  })
}

test "a mistake in the translators' file stops the start" with scenarios {
  in_studio(() => {
    (right, wrong) = each(("luc", "anna"), ("fr", "../fr"), ("10", "-1"), ("capacity", "words"))
    write_file("team.json", team_file.replace(right, wrong))
    expect run_command(Setup {}.arguments()).exit_code == 2
  })
}

test "translations can't be published over the writers' files" with scenarios {
  in_studio(() => {
    setup = each(Setup { published: "dialogue/out" }, Setup { dialogue: "out/de" })
    ended = run_command(setup.arguments())
    expect ended.exit_code == 2 and ended.stderr.contains("overlap")
  })
}

test "whatever fails, each line is billed once and published" with scenarios {
  set_time_limit(120s)
  in_studio(() => {
    write_lines("gate", ["Hej"])
    var worker = start_and_order()
    write_lines("gate", ["Hej", "Halt"])
    wait(16s)
    Peers.deliver_all()

    // Both couriers collect one order and send the next, while the watcher publishes.
    simulate(() => wait(16s))

    worker.signal(:kill)
    worker = start_worker()
    wait(a_while)
    Peers.deliver_all()
    wait(a_moment)
    for language in ["de", "fr"] {
      expect Peers.billed_in(language) == ["Hej", "Halt"]
      expect published(language, "gate") == "{language}:Hej / {language}:Halt"
    }
  })
}

test "whatever fails, a faulty line is sent back, and a canceled one is ordered just once more"
    with scenarios {
  set_time_limit(120s)
  in_studio(() => {
    write_file("team.json", team_file.replace(`"fr"`, ""))
    write_lines("gate", ["Halt", `Hej {name}`])
    worker = start_and_order()
    Peers.deliver("de", "Halt", "de:Halt")
    Peers.deliver("de", `Hej {name}`, "de:Hej")
    is_canceled = each(false, true)
    if is_canceled {
      Peers.cancel_all()
      Peers.waive_faulty_lines()
    }

    simulate(() => wait(12s))

    worker.signal(:kill)
    _ = start_worker()
    wait(a_while)
    expect published("de", "gate") == "de:Halt / -"
    expect Peers.sent_back.is_empty() == is_canceled

    Peers.deliver_all()
    wait(a_moment)
    expect published("de", "gate") == `de:Halt / de:Hej {name}`
    expect Peers.billed_in("de") == ["Halt", `Hej {name}`]
  })
}

type Step = write(Place, Phrase, Phrase) | pause | deliver | power_cut

test "no history of edits publishes an outdated line, or pays twice" (steps: [Step; 10])
    with scenarios {
  set_time_limit(120s)
  in_studio(() => {
    _ = start_worker()
    var current = Map<Place, List<Str>>()
    for step in steps {
      match step {
        :write(place, first, second) => {
          current[place] = [first.text, second.text]
          write_lines(place.name, current[place])
        }
        :pause => wait(a_while)
        :deliver => Peers.deliver_all()
        :power_cut => {
          power_loss()
          _ = start_worker()
        }
      }

      wait(3s)
      for place, texts in current {
        shown = published("de", place.name) else panic("every conversation is published")
        for index, translation in shown.split_text(" / ").list() {
          expect translation == "-" or translation == "de:{texts[index]}"
        }
      }
    }

    // Old orders, and then each conversation, may have to take turns at a translator's room.
    for _ in 0..3 {
      wait(a_while)
      Peers.deliver_all()
    }

    wait(a_moment)
    for place, texts in current {
      expect published("de", place.name) == texts.map(text => "de:{text}").join(" / ")
    }
  })
}

fn hand_in_all(writers: Studio, quality: Quality) {
  earlier = copy Peers.orders
  Peers.deliver_each((language, source) => studio.translate(quality, language, source))
  wait(a_moment)
  for id, order in earlier { writers.check_verdicts(order, Peers.orders[id]) }
}

// The writers make an edit, perhaps let it settle, and then hear from the translators.
data Round {
  place: Place,
  change: Edit,
  has_power_cut: Bool,
  settles: Bool,
  delivered: Quality?,
  is_canceled: Bool,
}

test "every rule holds through any edits, faulty deliveries, cancellations and power cuts" (
  first_limit: Limit?,
  rounds: [Round; 8],
) with scenarios {
  set_time_limit(120s)
  in_studio(() => {
    write_file("team.json", studio.team_file)
    var writers = Studio.open(first_limit)
    var worker = start_worker()
    wait(a_while)
    for round in rounds {
      writers.apply(round.place, round.change)
      if round.has_power_cut {
        power_loss()
        worker = start_worker()
      }

      wait(3s)
      _ = writers.check_published()
      if round.settles { wait(a_while) }
      if round.delivered is some(quality) { hand_in_all(writers, quality) }
      if round.is_canceled {
        Peers.cancel_all()
        Peers.waive_faulty_lines()
      }

      _ = writers.check_published()
      expect worker.exit_code() is none
    }

    // Old orders, and then each job, may have to take turns at a translator's room.
    writers.mend_files()
    wait(a_moment)
    for _ in 0..5 {
      if writers.check_published() { break }
      wait(a_while)
      hand_in_all(writers, :brief)
    }

    expect writers.check_published()
    for _, order in Peers.orders { writers.check_order(order, settle: 20s) }
  })
}

test "a correction is published for just its source and language, until it's removed"
    with scenarios {
  in_studio(() => {
    write_lines("inn", ["Hej"])
    write_file("dialogue/mill.json", `{"lines": [{"id": "0", "speaker": "Vakt", "text": "Hej"}]}`)
    _ = start_and_publish(["gate"], with_reviews, german: "Halo")
    names = ["gate", "inn", "mill"]
    write_review("1", [correction("Hallo")])
    expect names.map(name => published("de", name)) == ["Hallo", "Hallo", "Halo"]
    expect names.all(name => published("fr", name) == "Salut")

    remove_review("1")
    expect consistently(a_while, () => names.all(name => published("de", name) == "Halo"))
    expect Peers.orders.size == 2
  })
}

test "each line gets the last correction that it can have, and the others are logged once"
    with scenarios {
  in_studio(() => {
    text = `Köp {n}`
    write_limited("a", 8, text)
    write_limited("b", none, text)
    worker = start_and_order(with_reviews)
    hand_in(`Kauf {n}`, text)
    write_review("1", [correction(`Hol {n}`)], text)
    write_review("2", [correction(`Kaufe {n}`), correction("Kaufe")], text)
    expect published("de", "a") == `Hol {n}` and published("de", "b") == `Kaufe {n}`

    write_review("0", [mark(`Hol {n}`)], text)
    expect consistently(2m, () => published("de", "a") == `Kauf {n}`)
    expect Peers.billed_in("de") == [text]
    expect worker.stderr().count(`it has fewer of {n} than the source`) == 2  // Once for each line.
    too_long = `correcting a in de: line 0 can't have "Kaufe {n}" from 2.json:`
      + " it has 9 characters, but the limit is 8"
    expect worker.stderr().count(too_long) == 1
  })
}

test "an order runs its course under a correction, and its delivery is kept" with scenarios {
  in_studio(() => {
    write_lines("gate", ["Hej"])
    _ = start_and_order(with_reviews)
    write_review("1", [correction("Hallo")])
    expect published("de", "gate") == "Hallo"
    hand_in_owed("Guten Tag")
    expect Peers.sent_back.is_empty() and published("de", "gate") == "Hallo"

    for (text, shown) in [("Nej", "-"), ("Hej", "Hallo")] {
      write_lines("gate", [text])
      wait(3s)
      expect published("de", "gate") == shown
    }

    write_review("1", [])
    expect consistently(a_while, () => published("de", "gate") == "Guten Tag")
    expect Peers.billed_in("de") == ["Hej"]
  })
}

test "a broken review stands across restarts, and holds just its own language" with scenarios {
  in_studio(() => {
    hire([("anna", 100)], languages: `"de", "fr"`)
    var worker = start_and_publish(["gate"], with_reviews, german: "Halo")
    review = Review { ..correction("Hallo"), wrong: "Halo" }
    write_review("1", [review])
    write_file("reviews/de/1.json", `{`)
    wait(a_moment)
    expect worker.stderr().count("reading the reviews in de: de/1.json: ") == 1
    worker.signal(:kill)

    write_lines("gate", ["Hej", "Nej"])
    worker = start_and_order(with_reviews)
    expect published("de", "gate") == "Hallo / -"
    expect Peers.billed_in("de") == ["Hej"] and Peers.billed_in("fr") == ["Hej", "Nej"]

    write_review("1", [review])
    wait(a_while)
    expect Peers.billed_in("de") == ["Hej", "Nej"]

    // Without the option, what was last read stands, and no order is held.
    write_file("reviews/de/1.json", `{`)
    wait(3s)
    worker.signal(:kill)
    write_lines("gate", ["Hej", "Halt"])
    _ = start_and_order()
    expect published("de", "gate") == "Hallo / -" and Peers.billed_in("de").has("Halt")
  })
}

test "reviews that are out of reach stand, and hold orders but not deliveries" with scenarios {
  in_studio(() => {
    denied: Text? = each("reviews/de/1.json", "reviews/de", "reviews", none)
    write_lines("gate", ["Hej", "Halt"])
    write_review("1", [correction("Hallo")])
    worker = start_and_order(with_reviews)
    if denied is some(path) { deny([path]) } else { rename("reviews", "unmounted") }
    write_lines("inn", ["Öl"])
    hand_in_owed("Stopp")
    expect consistently(a_while, () => published("de", "gate") == "Hallo / Stopp")
    expect worker.stderr().count("reading the reviews in de: ") == 1
    expect Peers.billed_in("de") == ["Halt"]
    expect Peers.billed_in("fr").has("Öl") == (denied?.starts_with("reviews/de") == true)

    if denied is none { rename("unmounted", "reviews") } else { deny([]) }
    wait(a_while)
    expect Peers.billed_in("de") == ["Halt", "Öl"] and Peers.billed_in("fr").has("Öl")
  })
}

test "hidden files, other names and other languages aren't reviews" with scenarios {
  in_studio(() => {
    for file in ["de/.1.json", "de/1.json.bak", "es/1.json", "1.json"] {
      write_file("reviews/{file}", `{`)
    }

    worker = start_and_publish(["gate"], with_reviews, german: "Halo")
    expect not worker.stderr().contains("reviews")
  })
}

test "a delivery that waited for a start is judged by the reviews that were saved meanwhile"
    with scenarios {
  in_studio(() => {
    write_lines("gate", ["Hej"])
    start_and_order().signal(:term)
    write_review("1", [mark("Halo")])
    hand_in("Halo", "Hej")
    set_disk_fault(:stalled("reviews/de/1.json"))
    _ = start_worker(with_reviews)
    wait(a_moment)
    set_disk_fault(:ok)
    wait(a_moment)
    expect Peers.sent_back == [rejection(1, "a reviewer marked it wrong")]
  })
}

test "the reviews can't overlap the dialogue or what's published" with scenarios {
  in_studio(() => {
    setup = Setup { reviews: each("dialogue", "dialogue/new", "out/de", ".") }
    ended = run_command(setup.arguments())
    expect ended.exit_code == 2 and ended.stderr.contains("overlap")
  })
}

test "a translation that we already own isn't ordered, and translators see it" with scenarios {
  in_studio(() => {
    write_review("old", [correction("Hallo")])
    write_lines("gate", ["Hej", "Hej du"])
    _ = start_and_order(with_reviews)
    expect published("de", "gate") == "Hallo / -"

    [order] = orders_in("de") else panic("there's one order")
    [owned, ordered] = order.conversations[0].lines else panic("it shows both lines")
    expect order.words == 2 and owned.item is none and owned.translation == "Hallo"
    expect ordered.hints is some([hint]) and hint.translation == "Hallo" and hint.similarity == 66
    expect ordered.revise is none
  })
}

test "a marked translation is revised, and clearing out the review doesn't bring it back"
    with scenarios {
  in_studio(() => {
    worker = start_and_publish(["gate"], with_reviews, german: "Halo")
    write_review("1", [mark("Halo", "Typo")])
    expect published("de", "gate") == "-"
    wait(10s)  // This is less than the conversation would take to settle again.
    expect json.encode(orders_in("de")[1])
      .contains(`"item":1,"hints":[],"revise":[{"wrong":"Halo","comment":"Typo"}]}`)

    hand_in_owed("Halo")
    expect Peers.sent_back == [rejection(1, "a reviewer marked it wrong: Typo")]
    hand_in_owed("Hallo")
    expect published("de", "gate") == "Hallo"

    remove_review("1")
    worker.signal(:kill)
    _ = start_and_order(with_reviews)
    expect published("de", "gate") == "Hallo" and orders_in("de").size == 2
  })
}

test "a translation whose mark is removed is back until its revision comes" with scenarios {
  in_studio(() => {
    _ = start_and_publish(["gate"], with_reviews, german: "Halo")
    write_review("1", [mark("Halo")])
    wait(a_while)
    expect json.encode(orders_in("de")[1]).contains(`"revise":[{"wrong":"Halo"}]`)

    remove_review("1")
    expect published("de", "gate") == "Halo"
    hand_in_owed("Hallo")
    expect published("de", "gate") == "Hallo"
  })
}

test "whatever fails, a mark has its line ordered once more, and a correction never"
    with scenarios {
  set_time_limit(120s)
  in_studio(() => {
    hire([("anna", 100)])
    worker = start_and_publish(["gate"], with_reviews, german: "Halo")
    write_review("old", [correction("Bier")], "Öl")
    write_lines("inn", ["Öl"])
    wait(a_while)
    write_file("reviews/de/1.json", review_file([(said("Hej").source, mark("Halo"))]))
    rename("reviews/de/old.json", "reviews/de/new.json")

    simulate(() => wait(12s))

    worker.signal(:kill)
    _ = start_and_order(with_reviews)
    expect published("de", "gate") == "-" and published("de", "inn") == "Bier"
    hand_in_owed("Hallo")
    expect published("de", "gate") == "Hallo" and Peers.billed_in("de") == ["Hej", "Hej"]
  })
}

fn follow_model(text: Str, edit model: review_model.Model, events: [review_model.Event]) {
  for event in events {
    match event {
      :save(file, remarks) =>
        write_review(file.stem, remarks.filter_map(it => it?.review(file)), text)
      :break_file(file) => write_file("reviews/de/{file.stem}.json", `{`)
      :remove_file(file) => remove_review(file.stem)
      :deliver(wording) => hand_in_owed(wording.text)
      :power_cut => {
        power_loss()
        _ = start_worker(with_reviews)
      }
    }

    wait(12s)
    model.undergo(event)
    expect published("de", "gate") == model.shown(is_tight: false)
    expect published("de", "inn") == model.shown(is_tight: true)
    expect Peers.sent_back.size == model.rejections
    items = orders_in("de").map(it => copy it.conversations[0].lines[0])
    expect items.map(it => copy (it.revise else [])) == model.revisions
  }
}

test "through any history of reviews, the worker does as a plain model does" (
  events: [review_model.Event; 16],
) with scenarios {
  set_time_limit(120s)
  in_studio(() => {
    hire([("anna", 100)])
    write_limited("inn", review_model.tight_limit, "Hej")
    _ = start_and_publish(["gate"], with_reviews, german: "Halo")
    var model = review_model.Model { accepted: [:typo], revisions: [[]] }
    follow_model("Hej", edit model, events)
  })
}

fn shows_in_both(name: Str, translations: Str) -> Bool {
  ["de", "fr"].all(language => published(language, name) == translations)
}

test "lines with nothing to translate are published at once, and never ordered" with scenarios {
  in_studio(() => {
    hire([("anna", 100)], both_languages)
    texts: List<Str> = ["…", `{name}!`, `{n} / {max}`, `{count:{w} st}`, "♪ ♪"]
    write_lines("gate", texts)
    first = start_worker(Setup { settle: 1h })
    wait(5s)
    expect shows_in_both("gate", texts.join(" / "))

    first.signal(:kill)
    second = start_worker(Setup { settle: 1s })
    expect consistently(a_while, () => shows_in_both("gate", texts.join(" / ")))
    expect second.exit_code() is none and Peers.orders.is_empty()
  })
}

test "one letter or number outside the placeholders has a line ordered" with scenarios {
  in_studio(() => {
    hire([("anna", 100)], both_languages)
    write_lines("gate", [`{n} kr`, "3…", "Å!", "½", `{namn`, `{a}x{b}`])
    _ = start_and_order()
    expect shows_in_both("gate", "- / - / - / - / - / -")
    for language in ["de", "fr"] {
      expect orders_in(language).map(it => it.words) == [7] and Peers.billed_in(language).size == 6
    }
  })
}

test "a line's own text takes no room and gives no hint, but translators see it" with scenarios {
  in_studio(() => {
    hire([("anna", 2)])
    write_lines("gate", [`Hej {name}`, ". . .", `{name}!`])
    _ = start_and_order()
    [order] = orders_in("de") else panic("there's one order")
    [greeting, pause, call] = order.conversations[0].lines else panic("it shows every line")
    expect order.words == 2 and greeting.item == 1 and greeting.hints is some([])
    expect pause.item is none and pause.translation == ". . ."
    expect call.item is none and call.translation == `{name}!`
  })
}

test "a correction takes the place of a line's own text, until it's removed" with scenarios {
  in_studio(() => {
    hire([("anna", 100)], both_languages)
    text = `{name}!`
    write_lines("gate", [text])
    _ = start_and_order(with_reviews)
    expect shows_in_both("gate", text)

    write_file("reviews/fr/1.json", review_file([(said(text).source, correction(`{name} !`))]))
    wait(3s)
    expect published("fr", "gate") == `{name} !` and published("de", "gate") == text

    remove_file("reviews/fr/1.json")
    wait(3s)
    expect consistently(a_while, () => shows_in_both("gate", text)) and Peers.orders.is_empty()
  })
}

test "a line shows its own text only while it has nothing to translate" with scenarios {
  in_studio(() => {
    hire([("anna", 100)], both_languages)
    write_limited("shop", none, "…")
    _ = start_and_order()
    expect shows_in_both("shop", "…")
    write_limited("shop", none, "Nej…")
    expect consistently(a_while, () => shows_in_both("shop", "-"))

    write_limited("shop", none, "…")
    expect shows_in_both("shop", "…")
    hand_in("Nein…", "Nej…")
    expect consistently(a_while, () => shows_in_both("shop", "…"))

    write_limited("shop", none, "Nej…")
    expect published("de", "shop") == "Nein…" and published("fr", "shop") == "-"
    wait(a_while)
    expect Peers.billed_in("de") == ["Nej…"] and Peers.billed_in("fr") == ["Nej…"]
  })
}

test "a line whose own text is marked wrong is ordered, in just that language" with scenarios {
  in_studio(() => {
    write_lines("gate", ["?!"])
    _ = start_and_order(with_reviews)
    write_review("1", [mark("?!")], "?!")
    expect published("de", "gate") == "-" and published("fr", "gate") == "?!"
    wait(10s)
    expect json.encode(orders_in("de")[0]).contains(`"hints":[],"revise":[{"wrong":"?!"}]`)
    hand_in("?!", "?!")
    expect Peers.sent_back == [rejection(1, "a reviewer marked it wrong")]

    remove_review("1")
    expect published("de", "gate") == "?!"
    hand_in("!?", "?!")
    expect published("de", "gate") == "!?" and Peers.orders.size == 1
  })
}

test "a line whose own text is too long is ordered, unlike others with its source" with scenarios {
  in_studio(() => {
    write_limited("inn", 3, "...")
    write_limited("shop", 2, "...")
    _ = start_and_order()
    expect shows_in_both("inn", "...") and shows_in_both("shop", "-")
    expect orders_in("de").flat_map(it => it.conversations.map(script => copy script.name))
      == ["shop"]

    hand_in("…", "...")
    expect published("de", "shop") == "…" and published("de", "inn") == "…"
  })
}

test "earlier work on lines with nothing to translate is kept, and their orders run their course"
    with scenarios {
  in_studio(() => {
    // These marks have both lines ordered, as earlier builds did. They're gone by the next start.
    hire([("anna", 2)])
    write_review("1", [mark("…")], "…")
    write_review("2", [mark("?!")], "?!")
    write_lines("gate", ["…", "?!"])
    earlier = start_and_order(with_reviews)
    hand_in("...", "…")
    earlier.signal(:kill)
    for name in ["1", "2"] { remove_review(name) }

    write_lines("inn", ["God dag"])  // This has to wait for the room that "?!" takes up.
    _ = start_and_order(with_reviews)
    expect published("de", "gate") == "... / ?!" and Peers.orders.size == 1
    hand_in("!?", "?!")
    expect consistently(a_while, () => published("de", "gate") == "... / !?")
    expect Peers.billed_in("de") == ["…", "?!", "God dag"]
  })
}

test "through any history of reviews, a line with nothing to translate is as the model has it" (
  fits_both: Bool,
  events: [review_model.Event; 16],
) with scenarios {
  set_time_limit(120s)
  in_studio(() => {
    own: review_model.Wording = if fits_both { :brief } else { :wordy }
    hire([("anna", 100)])
    write_limited("inn", review_model.tight_limit, own.text)
    write_lines("gate", [own.text])
    _ = start_and_order(with_reviews)
    var model = review_model.Model { own }
    model.order_if_needed()
    follow_model(own.text, edit model, events)
  })
}
