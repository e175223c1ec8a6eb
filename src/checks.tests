import ./samples { said }

expect placeholders(`Hej {name}, ta {mängd} av {0}{0}`) == [`{name}`, `{mängd}`, `{0}`, `{0}`]
expect placeholders(`{{name}} } {`) == [`{{name}}`, `}`, `{`]

test "placeholders may move, but not be lost, added, repeated or renamed" {
  line = said(`{name} har {count} mynt`)
  expect faults(line, `{count} coins for {name}`).is_empty()
  expect faults(line, `{name} has coins`) == [:missing_placeholder(`{count}`)]
  expect faults(line, `{name}, {name} has {count}`) == [:extra_placeholder(`{name}`)]
  expect faults(line, `{name} has {count}}`) == [:extra_placeholder(`}`)]
  expect faults(line, `{Name} has {count}`)
    == [:missing_placeholder(`{name}`), :extra_placeholder(`{Name}`)]
  expect faults(said(`{a} {a} {b}`), `{a} {b} {b}`)
    == [:missing_placeholder(`{a}`), :extra_placeholder(`{b}`)]
}

test "length is counted in the characters that a player sees" {
  expect faults(said("Sommar", 3), each("été", "e\u{301}te\u{301}", "夏です")).is_empty()
  expect faults(said("Sommar", 3), "étés") == [:too_long(4, 3)]
}

test "every fault is reported" {
  expect faults(said(`Hej {name}`, 1), "  ").map(fault => fault.reason()) == [
    `it has fewer of {name} than the source`,
    "it has 2 characters, but the limit is 1",
    "the translation is blank",
  ]
}

expect faults(said("Hej"), `Hallo {name}`).map(fault => fault.reason())
  == [`it has more of {name} than the source`]

expect faults(said(`Du har {count:{w}}`), `Du hast {Zahl:{w}}`)
  == [:missing_placeholder(`{count:{w}}`), :extra_placeholder(`{Zahl:{w}}`)]

test "a delivery with a great many placeholders is checked at once" {
  pasted = List.filled_by(200_000, number => "\{{number}}").join("")
  expect faults(said("Hej"), pasted).size == 200_000
}

test "no long run of braces, in either text, makes the checks slow" {
  long = each(`{`, `}`, `{a}`, `{{a}}`).repeat(200_000)
  (source, translation) = each((long[..], "Hallo"), ("Hej", long[..]), (long[..], long[..]))
  expect faults(said(source), translation).is_empty() == (source == translation)
}

test "braces may nest to any depth" {
  deep = `{`.repeat(200_000) + `}`.repeat(200_000)
  expect placeholders(`{` + deep) == [`{`, deep]
}

table Piece | text: Str {
  open      | `{`
  close     | `}`
  letter    | "ö"
  space     | " "
}

// Each `}` closes the nearest unclosed `{`, and their pair swallows all that was found inside it.
fn placeholders_by_pairing(text: Str) -> List<Text> {
  var spans = List<(Int, Int)>(), unclosed = List<Int>()
  for at, byte in text.bytes {
    if byte == '{' {
      unclosed.push(at)
      spans.push((at, at + 1))
    } else if byte == '}' {
      start = unclosed.pop() else at
      spans.retain(span => span.0 < start)
      spans.push((start, at + 1))
    }
  }

  spans.map(((start, end)) => copy text[start..end])
}

test "placeholders match a model that pairs the braces one at a time" (pieces: List<Piece>) {
  text = pieces.map(piece => piece.text).join("")
  expect placeholders(text) == placeholders_by_pairing(text)
}

test "punctuation, symbols and combining marks leave nothing to translate" {
  expect has_nothing_to_translate(each("…", "?!", ". . .", "♪ ♪", "😀", "_", "€", "Ⓐ", "!\u{301}"))
}

test "every kind of letter and number has to be translated" {
  expect not has_nothing_to_translate(each("Å!", "…ö", "ǅ", "ー", "あ", "𠮷", "3…", "٣", "Ⅷ", "½"))
}

test "what's inside a placeholder doesn't count, but what's beside a stray brace does" {
  for text in [`{name}!`, `{n} / {max}`, `{count:{w} st}`, `{0}`, `{`, `}{a}{`, `{{a}`] {
    expect has_nothing_to_translate(text)
  }

  for text in [`{n} kr`, `{namn`, `namn}`, `{a}x{b}`, `{x{a}`, `{a}x}`, `}x{`] {
    expect not has_nothing_to_translate(text)
  }
}

test "a line is left to translate unless its placeholders have every letter" (pieces: List<Piece>) {
  text = pieces.map(piece => piece.text).join("")
  inside = placeholders_by_pairing(text).join("")
  expect has_nothing_to_translate(text) == (inside.count("ö") == text.count("ö"))
}

test "a very long line is found to have nothing to translate at once" {
  expect has_nothing_to_translate(each(`{`, `}`, `{a}`, `{{a}}`, "…").repeat(200_000))
}
