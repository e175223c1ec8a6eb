// Finds earlier translations of similar lines. They're shown to translators, and never reused.
import unicode
import ./dialogue { Source }

const max_hints = 3
const min_similarity = 50

// `similarity` is the percentage of the two lines' words that are in both.
pub data Hint { source: Source, translation: Text, similarity: Int }

data Example { source: Source, translation: Text, word_count: Size }

// The earlier translations into one language, indexed by their sources' words.
pub type Finder { examples: List<Example> = [], by_word: Map<Text, List<Size>> = Map() }

pub fn Finder.new() -> Finder { Finder {} }

// Ignores case, punctuation and repeats. A line with no words, such as "...", counts as one.
fn distinct_words(text: Str) -> List<Text> {
  folded = unicode.lower(unicode.nfc(text))
  var words = Set<Text>()
  for word in unicode.split_where(folded, c => not (unicode.is_letter(c) or unicode.is_digit(c))) {
    if not word.is_empty() { words.add(word) }
  }

  if words.is_empty() { [folded] } else { words.keys() }
}

pub fn Finder.add(edit self, source: Source, translation: Str) {
  words = distinct_words(source.text)
  for word in words { @by_word.get_or_insert(word, []).push(@examples.size) }
  @examples.push(Example { source, translation, word_count: words.size })
}

// Returns the closest first. Among equals, the same speaker's come first.
pub fn Finder.hints_for(self, source: Source) -> List<Hint> {
  words = distinct_words(source.text)
  var shared_words = List.filled(@examples.size, 0)
  for word in words {
    examples = @by_word.get(word) else continue
    for at in examples { shared_words[at] += 1 }
  }

  var close = List<(Size, Int)>()
  for at, count in shared_words {
    if count == 0 { continue }
    similarity = 200 * count / (words.size + @examples[at].word_count)
    if similarity >= min_similarity { close.push((at, similarity)) }
  }

  close.sort_by(((at, similarity)) => (-similarity, @examples[at].source.speaker != source.speaker))
  close.first_items(max_hints).map(((at, similarity)) => {
    Hint { source: @examples[at].source, translation: @examples[at].translation, similarity }
  })
}
