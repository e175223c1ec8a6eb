import ./samples { said }

test "a line has a translation only while it's what was translated" {
  var entry = Entry(said("Hej").source)
  _ = entry.receive(said("Hej"), "de", "Hallo")
  expect render([(said("Hej"), entry)], "de")
    == `{"lines":[{"id":"Hej","source":{"speaker":"Liv","text":"Hej","context":""},`
      + `"translation":"Hallo"}]}`

  edited = each(said("Hej då"), said("Hej", 4))
  expect render([(edited, entry)], "de").contains(`"translation":null`)
}

test "whatever is published has the form of a published file" (first: Line, others: List<Line>) {
  lines = ([first] + others).map(line => (copy line, Entry(line.source)))
  expect has_its_form(render(lines, "de"))
}

test "no other file has that form" {
  line = `"id": "0", "source": {"speaker": "Liv", "text": "Hej"}, "translation": "Hallo"`
  expect has_its_form("\{\"lines\": [\{{line}}]}")
  expect not has_its_form(
    each(
      "",
      `{"font": "Runa"}`,
      `{"lines": []}`,
      `{"lines": ["Hej"]}`,
      `{"lines": [{"id": "0", "speaker": "Liv", "text": "Hej"}]}`,
      `{"lines": [{"source": {"speaker": "Liv", "text": "Hej"}, "right": "Hallo"}]}`,
      "\{\"lines\": [\{{line}, \"voice\": \"liv.ogg\"}]}",
    )
  )
}
