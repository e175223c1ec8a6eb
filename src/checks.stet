// What a translation has to pass before players may see it.
import unicode
import ./dialogue { Line }

pub type Fault =
  | blank
  | too_long(length: Int, max_length: Int)
  | missing_placeholder(Text)
  | extra_placeholder(Text)

// The reason that the translator is given.
pub fn Fault.reason(self) -> Text {
  match self {
    :blank => "the translation is blank"
    :too_long(length, max_length) => "it has {length} characters, but the limit is {max_length}"
    :missing_placeholder(slot) => "it has fewer of {slot} than the source"
    :extra_placeholder(slot) => "it has more of {slot} than the source"
  }
}

// Returns each slot in braces, such as {name} or {0}. A brace that isn't part of one counts as a
// placeholder by itself, so a translation can't add one for the game to trip over.
pub fn placeholders(text: Str) -> List<Text> {
  var found = List<Text>(), opened_at: Size? = none
  for at, byte in text.bytes {
    if byte == '{' {
      if opened_at is not none { found.push(`{`) }
      opened_at = at
    } else if byte == '}' {
      start = opened_at.take() else at
      found.push(text[start..at + 1])
    }
  }

  if opened_at is not none { found.push(`{`) }
  found
}

// Each placeholder appears equally often in both. Word order differs between languages, so theirs
// may too.
pub spec fn has_same_placeholders(source: Str, translation: Str) -> Bool {
  is_permutation(placeholders(source), placeholders(translation))
}

pub spec fn suits(line: Line, translation: Str) -> Bool {
  has_same_placeholders(line.source.text, translation)
    and not dialogue.is_blank(translation)
    and if line.max_length is some(limit) { unicode.grapheme_count(translation) <= limit }
}

// Returns the placeholders that `these` has more of than `those`, once each.
fn surplus(these: [Text], those: [Text]) -> List<Text> {
  claim result.is_empty() == every slot in these { these.count_of(slot) <= those.count_of(slot) }

  var found = List<Text>()
  for slot in these {
    if these.count(it => it == slot) > those.count(it => it == slot) { found.push_unique(slot) }
  }

  found
}

pub fn faults(line: Line, translation: Str) -> List<Fault> {
  claim result.is_empty() == suits(line, translation)

  wanted = placeholders(line.source.text)
  given = placeholders(translation)
  var found = surplus(wanted, given).map(slot => Fault.missing_placeholder(slot))
  found += surplus(given, wanted).map(slot => Fault.extra_placeholder(slot))

  length = unicode.grapheme_count(translation)
  if line.max_length is some(limit) and length > limit { found.push(:too_long(length, limit)) }
  if dialogue.is_blank(translation) { found.push(:blank) }
  found
}
