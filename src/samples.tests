// Values that several modules' tests build.
import ./dialogue { Line, MaxLength, Source }

// A line of Liv's, whose id is its text.
pub fn said(text: Str, max_length: MaxLength? = none) -> Line {
  Line { id: text, source: Source { speaker: "Liv", text }, max_length }
}

pub fn at_minute(minutes: Int) -> Moment { Moment.epoch() + 1m * minutes }
