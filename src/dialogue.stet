// The writers' side: a conversation's lines, and the file that they're written in.
import json { Json }
import unicode

// All that decides what a line means. Lines share a translation only if their sources are equal.
pub data Source is Json { speaker: Text, text: Text, context: Text = "" }

// The most characters that a translation may have.
pub type MaxLength = Int where it >= 1

pub data Line { id: Text, source: Source, max_length: MaxLength? = none }

// Counts words as translators charge for them.
pub fn Source.words(self) -> Size {
  claim result == @word_count()

  unicode.words(@text).size
}

// The same, for claims to add up.
pub spec fn Source.word_count(self) -> Int { unicode.words(@text).size }

pub spec fn has_something_visible(text: Str) -> Bool {
  any c in text.char_list() {
    not c.is_space() and unicode.category(c) != :control and not unicode.is_default_ignorable(c)
  }
}

pub fn is_blank(text: Str) -> Bool {
  claim result == not has_something_visible(text)

  text.chars.all(c => {
    c.is_space() or unicode.category(c) == :control or unicode.is_default_ignorable(c)
  })
}

data WrittenLine {
  id: Text,
  speaker: Text,
  text: Text,
  context: Text = "",
  max_length: MaxLength? = none,
}

data WrittenConversation is Json { lines: List<WrittenLine> }

pub data RepeatedId { id: Text }

pub RepeatedId is Shown {
  fn text(self) -> LogLine { "two lines have the id {@id}" }
}

// Reads a conversation's file, and leaves out the lines that have no text yet. An unknown field is
// refused, since a misspelled "context" would otherwise let the wrong translation be reused.
pub fn parse(contents: [u8]) -> List<Line> {
  var lines = List<Line>(), ids = Set<Text>()
  for written in json.decode_strict<WrittenConversation>(contents).lines {
    WrittenLine { id, speaker, text, context, max_length } = written
    if not ids.add(id) { fail RepeatedId { id } }
    if is_blank(text) { continue }
    lines.push(Line { id, source: Source { speaker, text, context }, max_length })
  }

  lines
}
