import codec
import ./samples { said }

fn translated(line: Line, text: Str) -> Entry {
  var entry = Entry(line.source)
  entry.mark_ordered("de")
  expect entry.receive(line, "de", text).is_empty()
  entry
}

test "work is reused under any id, but only in its own language" {
  entry = translated(said("Hej"), "Hallo")
  expect entry.reusable(Line { ..said("Hej"), id: "other" }, "de") == "Hallo"
  expect entry.needs_order(said("Hej"), "fr")
}

test "another speaker, text or context is another source" {
  source = each(
    Source { speaker: "Ulf", text: "Hej" },
    Source { speaker: "Liv", text: "hej" },
    Source { speaker: "Liv", text: "Hej", context: "viskar" },
    Source { speaker: "LivH", text: "ej" },
    Source { speaker: "Liv", text: "He", context: "j" },
  )

  expect key(source) != key(said("Hej").source)
  expect translated(said("Hej"), "Hallo").reusable(Line { id: "Hej", source }, "de") is none
}

test "a tighter limit needs a shorter translation, and the longer one is kept" {
  var entry = translated(said("Hej"), "Guten Tag")
  expect not entry.needs_order(said("Hej", 9), "de") and entry.needs_order(said("Hej", 8), "de")
  expect entry.receive(said("Hej", 8), "de", "Hallo").is_empty()
  expect entry.reusable(said("Hej", 8), "de") == "Hallo"
  expect entry.reusable(said("Hej"), "de") == "Guten Tag"
}

test "a faulty translation leaves the line on order" {
  var entry = Entry(said("Hej").source)
  entry.mark_ordered("de")
  expect entry.receive(said("Hej"), "de", "") == [:blank]
  expect entry.is_on_order("de") and entry.translations.is_empty()
}

test "keys stay as they were saved" {
  expect codec.hex(key(Source { speaker: "Liv", text: "Hej", context: "viskar" }))
    == "86566159934ba1936e78b0bd1cb32b6be6faec1780e4fdd3661adba6c83f039e"
}
