// The whole worker, held to its rules and to a model through drawn histories.
import server/scenarios { Peers, power_loss, wait, write_file }
import /src/main { in_studio }
import ./helpers/fake_portal { FakePortal }
import ./helpers/game_files { published, remove_review, write_limited, write_lines, write_review }
import ./helpers/review_model
import ./helpers/starts {
  a_moment, a_while, start_and_order, start_and_publish, start_worker, with_reviews,
}
import ./helpers/studio { Edit, Limit, Phrase, Place, Quality, Studio }
import ./helpers/translators { hand_in_owed, hire, orders_in }

with Peers = FakePortal {}

type Step = write(Place, Phrase, Phrase) | pause | deliver | power_cut

test "no history of edits publishes an outdated line, or pays twice" (steps: [Step; 10])
    with scenarios {
  set_time_limit(120s)
  in_studio(() => {
    _ = start_worker()
    var current = Map<Place, List<Str>>()
    for step in steps {
      match step {
        :write(place, first, second) => {
          current[place] = [first.text, second.text]
          write_lines(place.name, current[place])
        }
        :pause => wait(a_while)
        :deliver => Peers.deliver_all()
        :power_cut => {
          power_loss()
          _ = start_worker()
        }
      }

      wait(3s)
      for place, texts in current {
        shown = published("de", place.name) else panic("every conversation is published")
        for index, translation in shown.split_text(" / ").list() {
          expect translation == "-" or translation == "de:{texts[index]}"
        }
      }
    }

    // Old orders, and then each conversation, may have to take turns at a translator's room.
    for _ in 0..3 {
      wait(a_while)
      Peers.deliver_all()
    }

    wait(a_moment)
    for place, texts in current {
      expect published("de", place.name) == texts.map(text => "de:{text}").join(" / ")
    }
  })
}

fn hand_in_all(writers: Studio, quality: Quality) {
  earlier = copy Peers.orders
  Peers.deliver_each((language, source) => studio.translate(quality, language, source))
  wait(a_moment)
  for id, order in earlier { writers.check_verdicts(order, Peers.orders[id]) }
}

// The writers make an edit, perhaps let it settle, and then hear from the translators.
data Round {
  place: Place,
  change: Edit,
  has_power_cut: Bool,
  settles: Bool,
  delivered: Quality?,
  is_canceled: Bool,
}

test "every rule holds through any edits, faulty deliveries, cancellations and power cuts" (
  first_limit: Limit?,
  rounds: [Round; 8],
) with scenarios {
  set_time_limit(120s)
  in_studio(() => {
    write_file("team.json", studio.team_file)
    var writers = Studio.open(first_limit)
    var worker = start_worker()
    wait(a_while)
    for round in rounds {
      writers.apply(round.place, round.change)
      if round.has_power_cut {
        power_loss()
        worker = start_worker()
      }

      wait(3s)
      _ = writers.check_published()
      if round.settles { wait(a_while) }
      if round.delivered is some(quality) { hand_in_all(writers, quality) }
      if round.is_canceled {
        Peers.cancel_all()
        Peers.waive_faulty_lines()
      }

      _ = writers.check_published()
      expect worker.exit_code() is none
    }

    // Old orders, and then each job, may have to take turns at a translator's room.
    writers.mend_files()
    wait(a_moment)
    for _ in 0..5 {
      if writers.check_published() { break }
      wait(a_while)
      hand_in_all(writers, :brief)
    }

    expect writers.check_published()
    for _, order in Peers.orders { writers.check_order(order, settle: 20s) }
  })
}

fn follow_model(text: Str, edit model: review_model.Model, events: [review_model.Event]) {
  for event in events {
    match event {
      :save(file, remarks) =>
        write_review(file.stem, remarks.filter_map(it => it?.review(file)), text)
      :break_file(file) => write_file("reviews/de/{file.stem}.json", `{`)
      :remove_file(file) => remove_review(file.stem)
      :deliver(wording) => hand_in_owed(wording.text)
      :power_cut => {
        power_loss()
        _ = start_worker(with_reviews)
      }
    }

    wait(12s)
    model.undergo(event)
    expect published("de", "gate") == model.shown(is_tight: false)
    expect published("de", "inn") == model.shown(is_tight: true)
    expect Peers.sent_back.size == model.rejections
    items = orders_in("de").map(it => copy it.conversations[0].lines[0])
    expect items.map(it => copy (it.revise else [])) == model.revisions
  }
}

test "through any history of reviews, the worker does as a plain model does" (
  events: [review_model.Event; 16],
) with scenarios {
  set_time_limit(120s)
  in_studio(() => {
    hire([("anna", 100)])
    write_limited("inn", review_model.tight_limit, "Hej")
    _ = start_and_publish(["gate"], with_reviews, german: "Halo")
    var model = review_model.Model { accepted: [:typo], revisions: [[]] }
    follow_model("Hej", edit model, events)
  })
}

test "through any history of reviews, a line with nothing to translate is as the model has it" (
  fits_both: Bool,
  events: [review_model.Event; 16],
) with scenarios {
  set_time_limit(120s)
  in_studio(() => {
    own: review_model.Wording = if fits_both { :brief } else { :wordy }
    hire([("anna", 100)])
    write_limited("inn", review_model.tight_limit, own.text)
    write_lines("gate", [own.text])
    _ = start_and_order(with_reviews)
    var model = review_model.Model { own }
    model.order_if_needed()
    follow_model(own.text, edit model, events)
  })
}
