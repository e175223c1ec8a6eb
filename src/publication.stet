// What the game gets for one conversation in one language.
import json { Json }
import ./checks
import ./dialogue { Line, Source }
import ./memory { Entry }

// A line names its source, so that a reader can tell if it was edited while the worker was stopped.
pub data PublishedLine { id: Text, source: Source, translation: Text? }
pub PublishedLine is Json { writes_null = true }

pub data Publication is Json { lines: List<PublishedLine> }

// `published` stands for `line`, and has a translation exactly if that very source has one that
// suits it and isn't marked wrong. Only a line with nothing to translate shows what nobody gave.
spec fn is_faithful(published: PublishedLine, line: Line, entry: Entry, language: Str) -> Bool {
  published.id == line.id and published.source == line.source and match published.translation {
    some(text) => entry.source == line.source
      and entry.offers(line, language, text)
      and (entry.was_given(language, text)
        or not checks.has_something_to_translate(line.source.text))
      and checks.suits(line, text)
      and not entry.is_marked(language, text)
    none => not entry.covers(line, language)
  }
}

// Returns the file's contents, given each current line with its entry in the memory.
pub fn render(lines: [(Line, Entry)], language: Str) -> Text {
  claim json.try_decode<Publication>(result) is some(file)
    and file.lines.size == lines.size
    and every i in 0..lines.size { is_faithful(file.lines[i], lines[i].0, lines[i].1, language) }

  published = lines.map(((line, entry)) => PublishedLine {
    id: line.id,
    source: line.source,
    translation: entry.reusable(line, language),
  })

  json.encode(Publication { lines: published })
}

// Returns whether this looks like a published file. None is ever published with no lines.
pub fn has_its_form(contents: [u8]) -> Bool {
  // allow(mass-assignment): nothing that's read here is kept.
  file = json.decode_strict<Publication>(contents) catch _ { return false }
  not file.lines.is_empty()
}
