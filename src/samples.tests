// Values that several modules' tests build.
import ./dialogue { Line, MaxLength, Source }
import ./reviews { Review }

// A line of Liv's, whose id is its text.
pub fn said(text: Str, max_length: MaxLength? = none) -> Line {
  Line { id: text, source: Source { speaker: "Liv", text }, max_length }
}

pub fn at_minute(minutes: Int) -> Moment { Moment.epoch() + 1m * minutes }

pub fn correction(right: Str, file: Str = "1.json") -> Review {
  Review { language: "de", file, right }
}

pub fn mark(wrong: Str, comment: Text? = none, file: Str = "1.json") -> Review {
  Review { language: "de", file, wrong, comment }
}
