// The translation memory. Work is filed under what a line says, and not under the line's id. So an
// edited line can't find its old translation, and one that's edited back finds it again.
import sha256
import unicode
import server/store
import ./checks
import ./dialogue { Line, MaxLength, Source }
import ./reviews { Mark, Review }
import ./source_reviews { SourceReviews }

pub type Key = [u8; 32]

// The sizes keep the fields apart. Keys are saved, so changing this would lose all earlier work.
pub fn key(source: Source) -> Key {
  Source { speaker, text, context } = source
  sha256.sha256("{speaker.size}:{speaker}{text.size}:{text}{context}")
}

pub data Translation { language: Text, text: Text }

// All the work on one source. It can have several translations in a language, if a line has needed
// a shorter one, or a reviewer has marked one wrong.
pub type Entry {
  pub readonly source: Source,
  pub readonly translations: List<Translation> = [],
  languages_on_order: List<Text> = [],

  // What the reviewers' files say now, in the order of their names, and then of their entries.
  pub readonly reviews: SourceReviews = SourceReviews([]),

  // The translations that have ever been marked wrong, which rank last even once the mark is gone.
  once_marked: List<Translation> = [],
}
  // Work that has been paid for is never lost, or filed under another source.
  claim every method {
    @source == old @source and keeps_all(old @translations, @translations)
  }

pub Entry is store.Row

pub fn keeps_all(before: [Translation], after: [Translation]) -> Bool {
  before.all(translation => after.has(translation))
}

pub fn Entry.new(take source: Source) -> Entry { Entry { source } }

pub spec fn Entry.is_marked(self, language: Str, text: Str) -> Bool {
  any it in @reviews.all.value { it.language == language and it.wrong == text }
}

pub spec fn Entry.allows(self, line: Line, language: Str, text: Str) -> Bool {
  checks.suits(line, text) and not @is_marked(language, text)
}

// Returns all that keeps a text from being published for this line, whoever wrote it.
pub fn Entry.faults(self, line: Line, language: Str, text: Str) -> List<checks.Fault> {
  claim result.is_empty() == @allows(line, language, text)

  faults_given(@reviews.marks_on(language, text), line, text)
}

fn faults_given(marks: [Mark], line: Line, text: Str) -> List<checks.Fault> {
  checks.faults(line, text) + marks.map(it => checks.Fault.marked_wrong(it.comment))
}

// This is asked for every line, so unlike `faults` it mustn't go through repeated marks.
fn Entry.passes(self, line: Line, language: Str, text: Str) -> Bool {
  claim result == @allows(line, language, text)

  @reviews.distinct_marks_on(language, text).is_empty() and checks.faults(line, text).is_empty()
}

// The review has a correction that can be published for the line.
pub spec fn Entry.is_corrected_by(self, review: Review, line: Line, language: Str) -> Bool {
  review.language == language and review.right is some(text) and @allows(line, language, text)
}

pub spec fn Entry.is_corrected(self, line: Line, language: Str) -> Bool {
  any it in @reviews.all.value { @is_corrected_by(it, line, language) }
}

spec fn Entry.is_translated(self, line: Line, language: Str) -> Bool {
  any it in @translations { it.language == language and @allows(line, language, it.text) }
}

// The line has nothing to translate, and its own text passes all that a translation has to.
spec fn Entry.allows_own_text(self, line: Line, language: Str) -> Bool {
  not checks.has_something_to_translate(line.source.text)
    and @allows(line, language, line.source.text)
}

pub spec fn Entry.covers(self, line: Line, language: Str) -> Bool {
  @source == line.source
    and (@is_corrected(line, language)
      or @is_translated(line, language)
      or @allows_own_text(line, language))
}

// The text is a correction if the line can have any, or else a translator's, or else its own.
pub spec fn Entry.offers(self, line: Line, language: Str, text: Str) -> Bool {
  if @is_corrected(line, language) {
    any it in @reviews.all.value { it.language == language and it.right == text }
  } else if @is_translated(line, language) {
    any it in @translations { it.language == language and it.text == text }
  } else {
    text == line.source.text and not checks.has_something_to_translate(text)
  }
}

// A reviewer or a translator gave this text.
pub spec fn Entry.was_given(self, language: Str, text: Str) -> Bool {
  (any it in @reviews.all.value { it.language == language and it.right == text })
    or any it in @translations { it.language == language and it.text == text }
}

// Returns the last correction that can be published for this line.
fn Entry.correction(self, line: Line, language: Str) -> Text? {
  claim (result is not none) == @is_corrected(line, language)
  claim if result is not none {
    all = @reviews.all.value
    any at in 0..all.size {
      all[at].right == result
        and @is_corrected_by(all[at], line, language)
        and every i in at + 1..all.size { not @is_corrected_by(all[i], line, language) }
    }
  }

  for it in @reviews.corrections_in(language) {
    if @passes(line, language, it.text) { return it.text }
  }

  none
}

// Says what's wrong with each correction that this line can't have.
pub fn Entry.refused_corrections(self, line: Line, language: Str) -> List<Text> {
  var refused = List<Text>()
  for it in reverse @reviews.corrections_in(language) {
    faults = faults_given(@reviews.distinct_marks_on(language, it.text), line, it.text)
    if faults.is_empty() { continue }
    reasons = faults.map(fault => fault.reason()).join("; ")
    refused.push("line {line.id} can't have \"{it.text}\" from {it.file}: {reasons}")
  }

  refused
}

// Returns the oldest accepted translation that this line can have, preferring one never marked.
fn Entry.translation(self, line: Line, language: Str) -> Text? {
  claim (result is not none) == @is_translated(line, language)
  claim if result is some(text) {
    @allows(line, language, text)
      and any it in @translations { it.language == language and it.text == text }
  }

  claim if result is some(text) and @once_marked.has(Translation { language, text }) {
    every it in @translations {
      if it.language == language and @allows(line, language, it.text) { @once_marked.has(it) }
    }
  }

  var last_resort: Text? = none
  for it in @translations {
    if it.language != language or not @passes(line, language, it.text) { continue }
    if not @once_marked.has(it) { return it.text }
    if last_resort is none { last_resort = it.text }
  }

  last_resort
}

// This is never saved among the translations, since it's nobody's work and mustn't become a hint.
fn Entry.own_text(self, line: Line, language: Str) -> Text? {
  claim (result is not none) == @allows_own_text(line, language)
  claim if result is some(own) { own == line.source.text }

  text = line.source.text
  if not checks.has_nothing_to_translate(text) { return none }
  if @passes(line, language, text) { text } else { none }
}

// Returns what can be published for this line: earlier work, or failing that, its own text.
pub fn Entry.reusable(self, line: Line, language: Str) -> Text? {
  claim (result is not none) == @covers(line, language)
  claim if result is some(text) {
    @source.text == line.source.text
      and @source.speaker == line.source.speaker
      and @source.context == line.source.context
      and @offers(line, language, text)
      and checks.suits(line, text)
      and not @is_marked(language, text)
  }

  // Clearing out old reviews doesn't put a typo back over its revision.
  claim if result is some(text) and @once_marked.has(Translation { language, text }) {
    @is_corrected(line, language) or every it in @translations {
      if it.language == language and @allows(line, language, it.text) { @once_marked.has(it) }
    }
  }

  if @source != line.source { return none }
  @correction(line, language) else @translation(line, language) else @own_text(line, language)
}

// Returns what translators are shown of this source. It's for no one line, so it has no limit.
pub fn Entry.hint(self, language: Str) -> Text? {
  claim if result is some(text) {
    @was_given(language, text)
      and not @is_marked(language, text)
      and dialogue.has_something_visible(text)
      and checks.has_same_placeholders(@source.text, text)
  }

  line = Line { id: "", source: @source }
  if @correction(line, language) is some(text) { return text }
  for it in reverse @translations {
    if it.language == language and @passes(line, language, it.text) { return it.text }
  }

  none
}

// Replaces what these files say of this source.
pub fn Entry.record_reviews(edit self, language: Str, files: Set<Text>, found: [Review]) {
  claim every it: Review {
    @reviews.all.has(it)
      == (found.has(it)
        or ((old @reviews).all.has(it) and (it.language != language or not files.has(it.file))))
  }

  claim every it: Translation {
    @once_marked.has(it)
      == ((old @once_marked).has(it)
        or (@translations.has(it) and @is_marked(it.language, it.text)))
  }

  var all = @reviews.all.filter(it => it.language != language or not files.has(it.file))
  all.extend(found)
  all.sort_by(it => it.file[..])
  @reviews = SourceReviews(all)
  for translation in @translations {
    if not @reviews.distinct_marks_on(translation.language, translation.text).is_empty() {
      @once_marked.push_unique(translation)
    }
  }
}

pub fn Entry.is_on_order(self, language: Str) -> Bool { @languages_on_order.has(language) }

pub fn Entry.is_on_any_order(self) -> Bool { not @languages_on_order.is_empty() }

pub fn Entry.needs_order(self, line: Line, language: Str) -> Bool {
  claim result == not (@is_on_order(language) or @covers(line, language))

  // We never pay for a line whose correction can be published.
  claim if result and @source == line.source {
    every it in @reviews.all.value {
      if it.language == language and it.right is some(text) {
        @is_marked(language, text) or not checks.suits(line, text)
      }
    }
  }

  // Nor for one with nothing to translate, unless its own text is too long or marked wrong.
  claim if result and @source == line.source {
    checks.has_something_to_translate(@source.text)
      or (line.max_length is some(limit) and unicode.grapheme_count(@source.text) > limit)
      or @is_marked(language, @source.text)
      or not dialogue.has_something_visible(@source.text)  // Such a line is left out as it's read.
  }

  not @is_on_order(language) and @reusable(line, language) is none
}

pub proof fn more_room_needs_no_order(entry: Entry, line: Line, raised: MaxLength?, language: Str) {
  require if raised is some(limit) { line.max_length is some(earlier) and earlier <= limit }

  claim if entry.needs_order(Line { ..line, max_length: raised }, language) {
    entry.needs_order(line, language)
  }
}

pub fn Entry.mark_ordered(edit self, language: Str) {
  claim @is_on_order(language)
  claim every other: Text {
    if (old self).is_on_order(other) { @is_on_order(other) }
  }

  @languages_on_order.push_unique(language)
}

// Lets the source be ordered in this language again.
pub fn Entry.end_order(edit self, language: Str) {
  claim every other: Text {
    @is_on_order(other) == (other != language and (old self).is_on_order(other))
  }

  @languages_on_order.retain(it => it != language)
}

// Keeps a translation that has come back for this line, or else returns what's wrong with it.
pub fn Entry.receive(edit self, line: Line, language: Str, text: Str) -> List<checks.Fault> {
  require line.source == @source
  claim result.is_empty() == (old self).allows(line, language, text)
  claim if result.is_empty() { @covers(line, language) } else { self == old self }

  // Whatever comes back, the line doesn't have to be paid for again.
  claim if (old self).is_on_order(language) { not @needs_order(line, language) }

  faults = @faults(line, language, text)
  if faults.is_empty() {
    @translations.push(Translation { language, text })
    @end_order(language)
  }

  faults
}
