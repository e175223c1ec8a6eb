// The translation memory. Work is filed under what a line says, and not under the line's id. So an
// edited line can't find its old translation, and one that's edited back finds it again.
import sha256
import server/store
import ./checks
import ./dialogue { Line, MaxLength, Source }

pub type Key = [u8; 32]

// The sizes keep the fields apart. Keys are saved, so changing this would lose all earlier work.
pub fn key(source: Source) -> Key {
  Source { speaker, text, context } = source
  sha256.sha256("{speaker.size}:{speaker}{text.size}:{text}{context}")
}

pub data Translation { language: Text, text: Text }

// All the work on one source. It can have several translations in a language, if a line has needed
// a shorter one.
pub type Entry {
  pub readonly source: Source,
  pub readonly translations: List<Translation> = [],
  languages_on_order: List<Text> = [],
}
  // Work that has been paid for is never lost, or filed under another source.
  claim every method {
    @source == old @source and keeps_all(old @translations, @translations)
  }

pub Entry is store.Row

pub fn keeps_all(before: [Translation], after: [Translation]) -> Bool {
  before.all(translation => after.has(translation))
}

pub fn Entry.new(take source: Source) -> Entry { Entry { source } }

pub spec fn Entry.covers(self, line: Line, language: Str) -> Bool {
  @source == line.source
    and any it in @translations { it.language == language and checks.suits(line, it.text) }
}

// Returns the earlier work that can be published for this line as it is.
pub fn Entry.reusable(self, line: Line, language: Str) -> Text? {
  claim (result is not none) == @covers(line, language)
  claim if result is some(text) {
    @source.text == line.source.text
      and @source.speaker == line.source.speaker
      and @source.context == line.source.context
      and @translations.has(Translation { language, text })
      and checks.suits(line, text)
  }

  if @source != line.source { return none }
  for it in @translations {
    if it.language == language and checks.faults(line, it.text).is_empty() { return it.text }
  }

  none
}

pub fn Entry.is_on_order(self, language: Str) -> Bool { @languages_on_order.has(language) }

pub fn Entry.needs_order(self, line: Line, language: Str) -> Bool {
  claim result == not (@is_on_order(language) or @covers(line, language))

  not @is_on_order(language) and @reusable(line, language) is none
}

pub proof fn more_room_needs_no_order(entry: Entry, line: Line, raised: MaxLength?, language: Str) {
  require if raised is some(limit) { line.max_length is some(earlier) and earlier <= limit }

  claim if entry.needs_order(Line { ..line, max_length: raised }, language) {
    entry.needs_order(line, language)
  }
}

pub fn Entry.mark_ordered(edit self, language: Str) {
  claim @is_on_order(language)
  claim every other: Text {
    if (old self).is_on_order(other) { @is_on_order(other) }
  }

  @languages_on_order.push_unique(language)
}

// Lets the source be ordered in this language again.
pub fn Entry.end_order(edit self, language: Str) {
  claim every other: Text {
    @is_on_order(other) == (other != language and (old self).is_on_order(other))
  }

  @languages_on_order.retain(it => it != language)
}

// Keeps a translation that has come back for this line, or else returns what's wrong with it.
pub fn Entry.receive(edit self, line: Line, language: Str, text: Str) -> List<checks.Fault> {
  require line.source == @source
  claim result.is_empty() == checks.suits(line, text)
  claim if result.is_empty() { @covers(line, language) } else { self == old self }

  // Whatever comes back, the line doesn't have to be paid for again.
  claim if (old self).is_on_order(language) { not @needs_order(line, language) }

  faults = checks.faults(line, text)
  if faults.is_empty() {
    @translations.push(Translation { language, text })
    @end_order(language)
  }

  faults
}
