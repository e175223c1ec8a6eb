fn parse_lines(lines: Str) -> List<Line> { parse("\{\"lines\": [{lines}]}") }

test "a line's context and limit are optional" {
  expect parse_lines(`{"id": "a", "speaker": "Liv", "text": "Hej"}`)
    == [Line { id: "a", source: Source { speaker: "Liv", text: "Hej" } }]

  source = Source { speaker: "Liv", text: "Hej", context: "viskar" }
  expect parse_lines(`{"id":"a","speaker":"Liv","text":"Hej","context":"viskar","max_length":9}`)
    == [Line { id: "a", source, max_length: 9 }]
}

test "a line with no text yet is left out" {
  expect parse_lines(`{"id": "a", "speaker": "Liv", "text": " \u00a0"}`).is_empty()
}

test "a file with a mistake is refused" {
  line = `{"id": "a", "speaker": "Liv", "text": "Hej"}`
  expect parse_lines("{line}, {line}") fails RepeatedId { id: "a" }
  expect parse_lines(`{"id":"a","speaker":"Liv","text":"Hej","contxt":"x"}`) fails json.Error { .. }
  expect parse_lines(`{"id":"a","speaker":"L","text":"Hej","max_length":0}`) fails json.Error { .. }
  expect parse(each("", `{"lines": [`, `{}`)) fails json.Error { .. }
}

expect Source { speaker: "Liv", text: ` Hej,  {name}! Två öl?` }.words() == 4
