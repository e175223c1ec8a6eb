import codec
import ./samples { correction, mark, said }

fn translated(line: Line, text: Str) -> Entry {
  var entry = Entry(line.source)
  entry.mark_ordered("de")
  expect entry.receive(line, "de", text).is_empty()
  entry
}

fn Entry.review(edit self, language: Str, file: Text, found: [Review]) {
  @record_reviews(language, Set.of([file]), found)
}

test "work is reused under any id, but only in its own language" {
  entry = translated(said("Hej"), "Hallo")
  expect entry.reusable(Line { ..said("Hej"), id: "other" }, "de") == "Hallo"
  expect entry.needs_order(said("Hej"), "fr")
}

test "another speaker, text or context is another source" {
  source = each(
    Source { speaker: "Ulf", text: "Hej" },
    Source { speaker: "Liv", text: "hej" },
    Source { speaker: "Liv", text: "Hej", context: "viskar" },
    Source { speaker: "LivH", text: "ej" },
    Source { speaker: "Liv", text: "He", context: "j" },
  )

  expect key(source) != key(said("Hej").source)
  expect translated(said("Hej"), "Hallo").reusable(Line { id: "Hej", source }, "de") is none
}

test "a tighter limit needs a shorter translation, and the longer one is kept" {
  var entry = translated(said("Hej"), "Guten Tag")
  expect not entry.needs_order(said("Hej", 9), "de") and entry.needs_order(said("Hej", 8), "de")
  expect entry.receive(said("Hej", 8), "de", "Hallo").is_empty()
  expect entry.reusable(said("Hej", 8), "de") == "Hallo"
  expect entry.reusable(said("Hej"), "de") == "Guten Tag"
}

test "a faulty translation leaves the line on order" {
  var entry = Entry(said("Hej").source)
  entry.mark_ordered("de")
  expect entry.receive(said("Hej"), "de", "") == [:blank]
  expect entry.is_on_order("de") and entry.translations.is_empty()
}

test "keys stay as they were saved" {
  expect codec.hex(key(Source { speaker: "Liv", text: "Hej", context: "viskar" }))
    == "86566159934ba1936e78b0bd1cb32b6be6faec1780e4fdd3661adba6c83f039e"
}

test "the last correction that passes wins, by its file's whole name and then by its entry" {
  var entry = translated(said("Hej"), "Hi")
  entry.review("de", "a.json", ["Servus", "Guten Tag", ""].map(it => correction(it, "a.json")))
  entry.review("de", "a-2.json", [correction("Hallo", "a-2.json")])
  entry.review("de", "Z.json", [correction("Moin", "Z.json")])

  (limit, winner) = each((9, "Guten Tag"), (6, "Servus"), (5, "Hallo"), (4, "Moin"), (3, "Hi"))
  expect entry.reusable(said("Hej", limit), "de") == winner
}

test "a marked text isn't published, even as a correction, but only in the mark's language" {
  var entry = translated(said("Hej"), "Halo")
  entry.review("de", "1.json", [mark("Halo"), correction("Halo")])
  entry.review("fr", "1.json", [Review { ..correction("Halo"), language: "fr" }])
  expect entry.needs_order(said("Hej"), "de") and entry.reusable(said("Hej"), "fr") == "Halo"
}

test "a marked delivery has a reason for each mark, after its other faults" {
  var entry = Entry(said("Hej").source)
  entry.review("de", "1.json", [mark("Halo", "Typo"), mark("halo"), mark("Halo")])
  expect entry.receive(said("Hej", 3), "de", "Halo").map(fault => fault.reason()) == [
    "it has 4 characters, but the limit is 3",
    "a reviewer marked it wrong: Typo",
    "a reviewer marked it wrong",
  ]
}

test "a translation whose mark is removed comes back, but after those that were never marked" {
  var entry = translated(said("Hej"), "Halo")
  entry.review("de", "1.json", [mark("Halo"), mark("Hallo")])
  entry.review("de", "1.json", [])
  for text in ["Halo", "Hallo"] { expect entry.receive(said("Hej"), "de", text).is_empty() }
  expect entry.reusable(said("Hej"), "de") == "Hallo"
  expect entry.reusable(said("Hej", 4), "de") == "Halo"
}

test "a hint is the last sound correction, or else the latest sound translation" {
  // Earlier builds accepted some that are now blank, or have the wrong placeholders.
  translations: List<Translation> =
    ["Hi", "Halo", "\u{200b}", `{n}`].map(text => Translation { language: "de", text })
  var entry = Entry { source: said("Hej").source, translations }
  expect entry.hint("de") == "Halo" and entry.hint("fr") is none

  var said_so_far = List<Review>()
  for (review, hint) in [
    (mark("Halo"), "Hi"),
    (correction("Moin"), "Moin"),
    (correction("Hallo"), "Hallo"),
    (correction(" "), "Hallo"),
    (correction(`Hallo {n}`), "Hallo"),
    (mark("Hallo"), "Moin"),
  ] {
    said_so_far.push(review)
    entry.review("de", "1.json", said_so_far)
    expect entry.hint("de") == hint
  }
}

test "a correction that's repeated a great many times is refused once, and at once" {
  var entry = Entry(said("Hej").source)
  entry.review("de", "1.json", List.filled(200_000, correction("")))
  expect entry.refused_corrections(said("Hej"), "de")
    == [`line Hej can't have "" from 1.json: the translation is blank`]
}

test "a repeated correction ranks by its last entry, and a repeated mark is a reason each time" {
  var entry = Entry(said("Hej").source)
  repeated = [correction("Hallo"), mark("Halo")]
  entry.review("de", "1.json", repeated + [correction("Moin")] + repeated)
  expect entry.reusable(said("Hej"), "de") == "Hallo"
  expect entry.receive(said("Hej"), "de", "Halo") == [:marked_wrong(none), :marked_wrong(none)]
}

test "a line's own text comes last, even after a translation that was once marked" {
  line = said("…")
  var entry = translated(line, "...")
  expect entry.reusable(line, "de") == "..." and entry.reusable(line, "fr") == "…"
  expect entry.reusable(said("…", 2), "de") == "…"

  entry.review("de", "1.json", [correction("–")])
  expect entry.reusable(line, "de") == "–"
  entry.review("de", "1.json", [mark("..."), correction(`{n}`)])
  expect entry.reusable(line, "de") == "…" and not entry.needs_order(line, "de")
  entry.review("de", "1.json", [])
  expect entry.reusable(line, "de") == "..."
}

test "a line's own text serves byte for byte, if it fits" {
  text = " \u{37e}\u{a0}\n"  // Trimming or normalizing would change this.
  entry = Entry(said(text).source)
  expect entry.reusable(said(text, 4), "de") == text
  expect entry.reusable(said(text, 3), "de") is none and entry.needs_order(said(text, 3), "de")
}

test "a line's own text is a hint only where someone has given it" {
  entry = translated(said("…"), "…")
  expect entry.hint("de") == "…" and entry.hint("fr") is none
}
