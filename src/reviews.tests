import ./samples { said }

const entry = `{"source": {"speaker": "Liv", "text": "Hej", "context": ""},`
  + ` "wrong": "Halo", "right": "Hallo", "comment": "Typo"}`

const whole = Review {
  language: "de",
  file: "1.json",
  wrong: "Halo",
  right: "Hallo",
  comment: "Typo",
}

fn parse_entries(entries: Str) -> ReviewFile { parse("\{\"lines\": [{entries}]}", "de", "1.json") }

test "an entry may leave out its context, its comment, and one of wrong and right" {
  (left_out, expected) = each(
    (`, "context": ""`, whole),
    (`, "comment": "Typo"`, Review { ..whole, comment: none }),
    ("Typo", Review { ..whole, comment: none }),
    (`, "wrong": "Halo"`, Review { ..whole, wrong: none }),
    (`, "right": "Hallo"`, Review { ..whole, right: none }),
  )

  found = parse_entries("{entry}, {entry.replace(left_out, "")}")
  expect found.size == 1 and found[said("Hej").source] == [whole, expected]
}

test "bad JSON, an unknown field or an incomplete entry makes a file unreadable" {
  (sound, broken) = each(
    (`"Typo"}`, `"Typo"`),
    ("context", "contxt"),
    ("comment", "note"),
    (`"speaker": "Liv", `, ""),
    (`, "wrong": "Halo", "right": "Hallo"`, ""),
    (`"Halo", "right": "Hallo"`, "null"),
  )

  expect parse_entries("{entry}, {entry.replace(sound, broken)}") fails json.Error { .. }
}
