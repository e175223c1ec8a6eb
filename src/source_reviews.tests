import ./samples { correction, mark }

test "the corrections are just those that are given in the language, each at its last place" {
  repeated = [correction("Hallo"), mark("Halo")]
  french = Review { ..correction("Salut"), language: "fr" }
  given = SourceReviews(repeated + [correction("Moin"), french] + repeated)
  expect given.corrections_in("de").map(it => "{it.at} {it.text}") == ["4 Hallo", "2 Moin"]
}

test "only the distinct marks leave out a repeat" {
  french = Review { ..mark("Halo"), language: "fr" }
  given = SourceReviews([mark("Halo"), mark("Halo", "Typo"), french, mark("Helo"), mark("Halo")])
  (bare, commented) = (Mark { wrong: "Halo" }, Mark { wrong: "Halo", comment: "Typo" })
  expect given.marks_in("de") == [bare, commented, Mark { wrong: "Helo" }, bare]
  expect given.marks_on("de", "Halo") == [bare, commented, bare]
  expect given.distinct_marks_on("de", "Halo") == [commented, bare]
}
