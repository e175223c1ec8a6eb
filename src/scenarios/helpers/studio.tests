// A studio whose writers and translators do as a test draws. It holds the worker to NOTES.md's
// rules by what they can see: the published files, and the portal's records.
import json
import server/scenarios { Peers, read_file, remove_file, wait, write_file }
import /src/dialogue { Line, MaxLength, Source }
import ./fake_portal { TakenOrder, fits, is_sound }
import /src/publication { Publication }
import /src/samples { conversation_file }

// Two translators share a language, and one of them shares her room between two.
pub const team_file = `{"translators": [`
  + `{"name": "anna", "languages": ["de", "fr"], "capacity": 10},`
  + `{"name": "bert", "languages": ["de"], "capacity": 10}]}`

const languages: List<Text> = ["de", "fr"]

pub type Place = gate | inn
pub type Slot = top | bottom

// Any two fit a translator's capacity, but not all of them.
pub table Phrase | text: Str {
  greeting       | "Hej"
  question       | `Vad vill du, {name}?`
  threat         | "Ett steg till, och dö"
  offer          | `{count} mynt, {name}`
}

// A wordy translation fits only the loose one, and a brief one fits both.
pub table Limit | length: MaxLength {
  tight         | 50
  loose         | 200
}

pub type Edit =
  | reword(Slot, Phrase)
  | switch_speaker(Slot)
  | switch_context(Slot)
  | set_limit(Slot, Limit?)
  | undo
  | break_file
  | remove_file

pub type Quality = brief | wordy | blank | wrong_slot

// Each language and source has translations of its own, so one in the wrong place stands out.
pub fn translate(quality: Quality, language: Str, source: Source) -> Text {
  brief = "{language}:{source.speaker}:{source.context}:{source.text}"
  match quality {
    :brief => brief
    :wordy => brief + "!".repeat(Limit.tight.length)
    :blank => " "
    :wrong_slot => if brief.contains(`{name}`) {
      brief.replace(`{name}`, "du")
    } else {
      brief + `{name}`
    }
  }
}

// What a conversation's file said for a time. A file that's broken or removed has no lines.
data Version { name: Text, lines: List<Line>, since: Moment, until: Moment? = none }

pub type Studio {
  // Each conversation's drafts, of which the last is current.
  drafts: Map<Place, List<List<Line>>> = Map(),
  versions: List<Version> = [],

  // Each language, source and translation that has ever been published.
  seen: Set<(Text, Source, Text)> = Set(),
}

// The conversations start with a line in common, and with one that differs only in its speaker.
pub fn Studio.open(limit: Limit?) -> Studio {
  var studio = Studio {}
  for (place, speaker) in [(Place.gate, "Liv"), (Place.inn, "Ulf")] {
    studio.drafts[place] = [
      [
        Line { id: "top", source: Source { speaker: "Liv", text: Phrase.greeting.text } },
        Line {
          id: "bottom",
          source: Source { speaker, text: Phrase.question.text },
          max_length: limit?.length,
        },
      ],
    ]
  }

  studio.mend_files()
  studio
}

pub fn Studio.mend_files(edit self) {
  for place in Place.all { @save(place) }
}

fn Studio.draft(self, place: Place) -> List<Line> {
  @drafts[place].last() else panic("the first draft is never undone")
}

pub fn Studio.apply(edit self, place: Place, change: Edit) {
  var lines = @draft(place)
  match change {
    :reword(slot, phrase) => lines[Int(slot)].source.text = phrase.text
    :switch_speaker(slot) => switch(edit lines[Int(slot)].source.speaker, "Liv", "Ulf")
    :switch_context(slot) => switch(edit lines[Int(slot)].source.context, "", "viskar")
    :set_limit(slot, limit) => lines[Int(slot)].max_length = limit?.length
    :undo => {
      if @drafts[place].size > 1 { _ = @drafts[place].pop() }
      return @save(place)
    }
    :break_file => {
      write_file("dialogue/{place.name}.json", `{"lines": [`)
      return @note_version(place.name, [])
    }
    :remove_file => {
      remove_file("dialogue/{place.name}.json")
      return @note_version(place.name, [])
    }
  }

  @drafts[place].push(lines)
  @save(place)
}

fn switch(edit text: Text, one: Str, other: Str) {
  text = if text == one { other } else { one }
}

fn Studio.save(edit self, place: Place) {
  lines = @draft(place)
  write_file("dialogue/{place.name}.json", conversation_file(lines))
  @note_version(place.name, lines)
}

fn Studio.note_version(edit self, name: Str, lines: [Line]) {
  now = Clock.now()
  if edit @versions.last_where(it => it.name == name) is some(latest) {
    if latest.lines == lines { return }
    latest.until = now
  }

  @versions.push(Version { name, lines, since: now })
}

fn Studio.current(self) -> List<Version> { @versions.filter(it => it.until is none) }

fn publication(language: Str, name: Str) -> Publication? {
  contents = try read_file("out/{language}/{name}.json")
  json.decode<Publication>(contents) catch e { panic("{e}") }
}

// Returns whether every line has its translations.
pub fn Studio.check_published(edit self) -> Bool {
  var is_complete = true
  for Version { name, lines, .. } in @current() {
    for language in languages {
      shown = publication(language, name)?.lines else []
      expect shown.map(it => (copy it.id, copy it.source))
        == lines.map(it => (copy it.id, copy it.source))
      for at, line in lines {
        if shown[at].translation is some(text) {
          expect [Quality.brief, :wordy].any(it => text == translate(it, language, line.source))
          expect fits(text, line.max_length)
          @seen.add((language, line.source, text))
        } else {
          // Earlier work is reused at once.
          expect not @seen.any(
            it => it.0 == language and it.1 == line.source and fits(it.2, line.max_length)
          )
          is_complete = false
        }
      }
    }
  }

  is_complete
}

// The portal itself checks the billing and the capacities.
pub fn Studio.check_order(self, order: TakenOrder, settle: Duration) {
  expect order.document.language == "de" or order.translator == "anna"

  // Each conversation is shown whole, as it stood when its writers had left it alone.
  for script in order.document.conversations {
    expect @versions.any(version => {
      version.name == script.name
        and version.lines.map(it => copy it.source) == script.lines.map(it => copy it.source)
        and version.since + settle <= min(version.until else order.taken_at, order.taken_at)
    })
  }
}

// Checks what became of the deliveries that `order` has had since `earlier`, with no edit between.
pub fn Studio.check_verdicts(self, earlier: TakenOrder, order: TakenOrder) {
  lines = @current().flat_map(it => copy it.lines)
  for delivery in order.deliveries[earlier.deliveries.size..] {
    (_, ordered) = order.items().first_where(it => it.0 == delivery.item) else panic("it's ordered")
    sharing = lines.filter(line => line.source == ordered.source)
    if not is_sound(delivery.text, ordered.source)
        or sharing.any(it => not fits(delivery.text, it.max_length)) {
      expect order.rejected.has(delivery)
    } else if fits(delivery.text, ordered.max_length)
        or not @has_lost_a_tight_line(ordered.source) {
      expect not order.rejected.has(delivery)
    }
  }
}

// Such a line's limit may still count. state/delivery_limits.tests checks exactly when.
fn Studio.has_lost_a_tight_line(self, source: Source) -> Bool {
  @versions.any(version => version.lines.any(line => {
    is_kept = @current().any(now => {
      now.name == version.name and now.lines.any(it => it.id == line.id and it.source == source)
    })

    line.source == source and line.max_length == Limit.tight.length and not is_kept
  }))
}
