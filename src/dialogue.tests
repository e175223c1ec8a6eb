fn parse_lines(lines: Str) -> List<Line> { parse("\{\"lines\": [{lines}]}") }

test "a line's context and limit are optional" {
  expect parse_lines(`{"id": "a", "speaker": "Liv", "text": "Hej"}`)
    == [Line { id: "a", source: Source { speaker: "Liv", text: "Hej" } }]

  source = Source { speaker: "Liv", text: "Hej", context: "viskar" }
  expect parse_lines(`{"id":"a","speaker":"Liv","text":"Hej","context":"viskar","max_length":9}`)
    == [Line { id: "a", source, max_length: 9 }]
}

test "a line with no text yet is left out" {
  expect parse_lines(`{"id": "a", "speaker": "Liv", "text": " \u00a0"}`).is_empty()
}

test "a file with a mistake is refused" {
  line = `{"id": "a", "speaker": "Liv", "text": "Hej"}`
  expect parse_lines("{line}, {line}") fails RepeatedId { id: "a" }
  expect parse_lines(`{"id":"a","speaker":"Liv","text":"Hej","contxt":"x"}`) fails json.Error { .. }
  expect parse_lines(`{"id":"a","speaker":"L","text":"Hej","max_length":0}`) fails json.Error { .. }
  expect parse(each("", `{"lines": [`, `{}`)) fails json.Error { .. }
}

expect Source { speaker: "Liv", text: ` Hej,  {name}! Två öl?` }.words() == 4

test "every kind of invisible character is blank, and none hides a visible one" {
  ranges = unicode.property_ranges(each("White_Space", "Cc", "Default_Ignorable_Code_Point"))
    else panic("Unicode has that property")
  var unseen = ""
  for range in ranges.chunks(2) {
    for code in range[0]..=range[1] {
      unseen.push_char(Char.of(u32(code)) else panic("it's a character"))
    }
  }

  expect is_blank(unseen) and not is_blank(unseen + each("a", ".", "夏", "\u{301}") + unseen)
}
