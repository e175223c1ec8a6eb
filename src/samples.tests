// Values that several modules' tests build.
import ./dialogue { Line, MaxLength, Source }
import ./reviews { Findings, Review, Reviews }

// A line of Liv's, whose id is its text.
pub fn said(text: Str, max_length: MaxLength? = none) -> Line {
  Line { id: text, source: Source { speaker: "Liv", text }, max_length }
}

pub fn at_minute(minutes: Int) -> Moment { Moment.epoch() + 1m * minutes }

pub fn correction(right: Str, file: Str = "1.json") -> Review {
  Review { language: "de", file, right }
}

pub fn mark(wrong: Str, comment: Text? = none, file: Str = "1.json") -> Review {
  Review { language: "de", file, wrong, comment }
}

// de/1.json now says just this, of Liv's line with that text.
pub fn reviewed(text: Str, entries: [Review]) -> Findings {
  var found = Reviews()
  if not entries.is_empty() { found[said(text).source] = entries }
  Findings { language: "de", changed_files: Map.of_pairs([("1.json", found)]) }
}
