// What a translation has to pass before players may see it.
import unicode
import ./dialogue { Line }

pub type Fault =
  | blank
  | too_long(length: Int, max_length: Int)
  | missing_placeholder(Text)
  | extra_placeholder(Text)
  | marked_wrong(comment: Text?)

// The reason that the translator is given.
pub fn Fault.reason(self) -> Text {
  match self {
    :blank => "the translation is blank"
    :too_long(length, max_length) => "it has {length} characters, but the limit is {max_length}"
    :missing_placeholder(slot) => "it has fewer of {slot} than the source"
    :extra_placeholder(slot) => "it has more of {slot} than the source"
    :marked_wrong(none) => "a reviewer marked it wrong"
    :marked_wrong(some(comment)) => "a reviewer marked it wrong: {comment}"
  }
}

// The number of `{` in the text's first `end` bytes, less the number of `}`.
spec fn depth(text: [u8], end: Int) -> Int {
  if end <= 0 { return 0 }
  depth(text, end - 1) + Int(text.get(end - 1) == '{') - Int(text.get(end - 1) == '}')
}

// The gap before the byte `at` is inside a pair: some `{` is unclosed there, and is closed later.
spec fn is_in_a_pair(text: [u8], at: Int) -> Bool {
  (any earlier in 0..at { depth(text, earlier) < depth(text, at) })
    and any later in at..=text.size { depth(text, later) < depth(text, at) }
}

// These bytes are a pair that's inside no other pair, or else an unmatched brace.
spec fn is_placeholder(text: [u8], start: Int, end: Int) -> Bool {
  0 <= start < end <= text.size
    and text[end - 1] is '{' | '}'
    and not is_in_a_pair(text, start)
    and not is_in_a_pair(text, end)
    and every at in start + 1..end { is_in_a_pair(text, at) }
}

// The number of times that `part` is a placeholder in the text's first `end` bytes.
spec fn appearances(text: [u8], part: [u8], end: Int) -> Int {
  if end <= 0 { return 0 }
  start = end - part.size
  appearances(text, part, end - 1)
    + Int(is_placeholder(text, start, end) and appears_at(text, part, start))
}

spec fn lists_placeholders(found: [Text], text: [u8]) -> Bool {
  (every slot: Text { found.count_of(slot) == appearances(text, slot, text.size) })
    and found.sum(it => it.bytes.count_of('{')) == text.count_of('{')
    and found.sum(it => it.bytes.count_of('}')) == text.count_of('}')
}

// For the gap before each byte, and the one at the end, returns whether some `{` is unclosed there.
fn opened_before(text: [u8]) -> List<Bool> {
  claim result.size == text.size + 1
  claim every gap in 0..=text.size {
    result[gap] == any earlier in 0..gap { depth(text, earlier) < depth(text, gap) }
  }

  var found = List.filled(text.size + 1, false), unclosed = 0
  for at, byte in text {
    invariant every i in 0..=at { depth(text, i) >= depth(text, at) - unclosed }
    invariant any i in 0..=at { depth(text, i) == depth(text, at) - unclosed }

    if byte == '{' { unclosed += 1 }
    if byte == '}' and unclosed > 0 { unclosed -= 1 }
    found[at + 1] = unclosed > 0
  }

  found
}

// The same from the other end: whether some `}` after the gap has no `{` after the gap to close.
fn closed_after(text: [u8]) -> List<Bool> {
  claim result.size == text.size + 1
  claim every gap in 0..=text.size {
    result[gap] == any later in gap..=text.size { depth(text, later) < depth(text, gap) }
  }

  var found = List.filled(text.size + 1, false), unopened = 0
  for at, byte in reverse text {
    invariant every i in at..=text.size { depth(text, i) >= depth(text, at) - unopened }
    invariant any i in at..=text.size { depth(text, i) == depth(text, at) - unopened }

    if byte == '}' { unopened += 1 }
    if byte == '{' and unopened > 0 { unopened -= 1 }
    found[at] = unopened > 0
  }

  found
}

// Returns each outermost pair of braces, such as {name} or {count:{w}}. An unmatched brace counts
// as a placeholder by itself, so a translation can't add one for the game to trip over.
pub fn placeholders(text: Str) -> List<Text> {
  claim lists_placeholders(result, text)

  (is_opened, is_closed) = (opened_before(text), closed_after(text))
  var found = List<Text>(), start = 0
  for at, byte in text.bytes {
    invariant 0 <= start <= at and not is_in_a_pair(text, start)
    invariant every gap in start + 1..=at { is_in_a_pair(text, gap) }
    invariant every slot: Text { found.count_of(slot) == appearances(text, slot, at) }
    invariant found.sum(it => it.bytes.count_of('{')) == text.bytes[..start].count_of('{')
    invariant found.sum(it => it.bytes.count_of('}')) == text.bytes[..start].count_of('}')

    end = at + 1
    if is_opened[end] and is_closed[end] { continue }
    if byte is '{' | '}' { found.push(text[start..end]) }
    start = end
  }

  found
}

// A character of Unicode's general category L or N starts at the byte `at`.
spec fn has_letter_or_number_at(text: [u8], at: Int) -> Bool {
  text.decode_char(at) is some((c, _)) and unicode.category(c).label.get(0) is some('L' | 'N')
}

pub spec fn has_something_to_translate(text: [u8]) -> Bool {
  any at in 0..text.size {
    has_letter_or_number_at(text, at) and not is_in_a_pair(text, at)
  }
}

table is_letter_or_number(category: unicode.Category) -> Bool {
  :uppercase_letter or :lowercase_letter or :titlecase_letter => true
  :modifier_letter or :other_letter => true
  :decimal_number or :letter_number or :other_number => true
  else                              => false
}

// Returns whether the text has no letter and no number outside its placeholders.
pub fn has_nothing_to_translate(text: Str) -> Bool {
  claim result == not has_something_to_translate(text)

  (is_opened, is_closed) = (opened_before(text), closed_after(text))
  for at in 0..text.size {
    if is_opened[at] and is_closed[at] { continue }
    (c, _) = text.bytes.decode_char(at) else continue  // This byte is inside a character.
    if is_letter_or_number(unicode.category(c)) { return false }
  }

  true
}

// Each placeholder, and each kind of brace, appears equally often in both. Word order differs
// between languages, so theirs may too. This mustn't call `placeholders`, and share its mistakes.
pub spec fn has_same_placeholders(source: [u8], translation: [u8]) -> Bool {
  source.count_of('{') == translation.count_of('{')
    and source.count_of('}') == translation.count_of('}')
    and every slot: Text {
      appearances(source, slot, source.size) == appearances(translation, slot, translation.size)
    }
}

proof fn comparing_lists_suffices(source: [u8], translation: [u8], wanted: [Text], given: [Text]) {
  require lists_placeholders(wanted, source), lists_placeholders(given, translation)
  claim is_permutation(wanted, given) == has_same_placeholders(source, translation)

  // Every brace is in one placeholder, so the same placeholders have the same braces.
  if is_permutation(wanted, given) {
    permutation_sum(wanted, given, it => it.bytes.count_of('{'))
    permutation_sum(wanted, given, it => it.bytes.count_of('}'))
  }
}

pub spec fn suits(line: Line, translation: Str) -> Bool {
  has_same_placeholders(line.source.text, translation)
    and dialogue.has_something_visible(translation)
    and if line.max_length is some(limit) { unicode.grapheme_count(translation) <= limit }
}

fn tally(slots: [Text]) -> Map<Text, Int> {
  claim every slot: Text { (result.get(slot) else 0) == slots.count_of(slot) }

  var counts = Map<Text, Int>()
  for found in slots { counts.increment(found) }
  counts
}

// Returns the placeholders that `these` has more of than `those`, once each.
fn surplus(these: [Text], those: [Text]) -> List<Text> {
  claim result.is_empty() == every slot in these { these.count_of(slot) <= those.count_of(slot) }

  var found = List<Text>()
  (counts, allowed) = (tally(these), tally(those))
  for slot, count in counts {
    invariant found.is_empty()
      == every done, times in counts { _rest.has(done) or times <= those.count_of(done) }

    if count > (allowed.get(slot) else 0) { found.push(slot) }
  }

  found
}

pub fn faults(line: Line, translation: Str) -> List<Fault> {
  claim result.is_empty() == suits(line, translation)

  wanted = placeholders(line.source.text)
  given = placeholders(translation)
  proof comparing_lists_suffices(line.source.text, translation, wanted, given)
  var found = surplus(wanted, given).map(slot => Fault.missing_placeholder(slot))
  found += surplus(given, wanted).map(slot => Fault.extra_placeholder(slot))

  length = unicode.grapheme_count(translation)
  if line.max_length is some(limit) and length > limit { found.push(:too_long(length, limit)) }
  if dialogue.is_blank(translation) { found.push(:blank) }
  found
}
