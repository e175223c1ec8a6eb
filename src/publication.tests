import ./samples { said }

test "a line has a translation only while it's what was translated" {
  var entry = Entry(said("Hej").source)
  _ = entry.receive(said("Hej"), "de", "Hallo")
  expect render([(said("Hej"), entry)], "de")
    == `{"lines":[{"id":"Hej","source":{"speaker":"Liv","text":"Hej","context":""},`
      + `"translation":"Hallo"}]}`

  edited = each(said("Hej då"), said("Hej", 4))
  expect render([(edited, entry)], "de").contains(`"translation":null`)
}
