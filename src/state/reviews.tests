import ../reviews { Review }
import ../samples { correction, mark, reviewed, said }

type Repeated = correction | mark | both | commented_correction | correction_and_mark

fn Repeated.entries(self, number: Int, file: Str) -> List<Review> {
  match self {
    :correction => [correction("Hallo", file)]
    :mark => [mark("Hallo", "Typo", file)]
    :both => [Review { ..correction("Hallo", file), wrong: "Halo" }]
    :commented_correction => [Review { ..correction("Hallo", file), comment: "{number}" }]
    :correction_and_mark => [correction("Hallo", file), mark("Hallo", "Typo", file)]
  }
}

// Work that grows with the repeats, for each line or each file, runs out of time here.
test "however an entry is repeated, it's saved at once, and costs no more for each line" {
  set_time_limit(120s)
  (repeated, files) = (each(Repeated.all), each(1, 20_000))
  var saved = State.new(), findings = Findings { language: "de" }, line = said("Hej")
  for number in 0..20_000 {
    file = "import{number % files}.json"
    edit found = findings.changed_files.get_or_insert(file, ReviewFile())
    found.get_or_insert(line.source, []).append(repeated.entries(number, file))
  }

  _ = saved.record_reviews(findings)
  _ = saved.record_reviews(reviewed("Hej", [correction("Moin"), mark("Hallo", "Typo")]))
  for _ in 0..20_000 {
    entry = saved.entry(line.source)
    expect entry.reusable(line, "de") == "Moin" and entry.needs_order(line, "fr")
    expect entry.refused_corrections(line, "de").map(it => it.count("marked it wrong"))
      == if repeated is :mark { [] } else { [1] }
  }
}
