import ./samples { said }

fn closest(text: Str, earlier: [Text]) -> List<(Text, Int)> {
  var finder = Finder.new()
  for example in earlier { finder.add(said(example).source, example) }
  finder.hints_for(said(text).source).map(hint => (copy hint.translation, hint.similarity))
}

test "close lines are hints, whatever their case and punctuation" {
  expect closest("Öppna dörren!", ["Stäng fönstret", "Öppna porten", "o\u{308}ppna, dörren"])
    == [("o\u{308}ppna, dörren", 100), ("Öppna porten", 50)]
  expect closest("...", ["?!", "..."]) == [("...", 100)]
}

test "the same speaker's line is the better hint" {
  var finder = Finder.new()
  finder.add(Source { speaker: "Ulf", text: "Hej" }, "Moin")
  finder.add(Source { speaker: "Liv", text: "Hej", context: "viskar" }, "Psst")
  expect finder.hints_for(said("Hej").source).map(hint => copy hint.translation) == ["Psst", "Moin"]
}

type Word = Int where 0 <= it <= 7
type Sentence = List<Word> where it.size > 0

fn spell(sentence: Sentence) -> Text { sentence.map(word => "ord{word}").join(" ") }

test "the index finds what comparing every line would" (wanted: Sentence, earlier: List<Sentence>) {
  var expected = earlier.map(other => {
    (these, those) = (Set.of(wanted), Set.of(other))
    in_both = these.count(word => those.has(word)) + those.count(word => these.has(word))
    (spell(other), 100 * in_both / (these.size + those.size))
  })

  expected.retain(it => it.1 >= 50)
  expected.sort_by(it => -it.1)
  expect closest(spell(wanted), earlier.map(spell)) == expected.first_items(3)
}
