// The translators' portal. README.md describes its calls.
import json { Json }
import time
import ./dialogue { MaxLength, Source }

// A line with an `item` is ordered. The others are there to be read, with any translation they
// have.
pub data ScriptLine {
  id: Text,
  source: Source,
  max_length: MaxLength?,
  item: Int? = none,
  translation: Text? = none,
}

pub data Script { name: Text, lines: List<ScriptLine> }

pub data OrderDocument is Json {
  language: Text,
  words: Size,
  turnaround_seconds: time.Seconds,
  conversations: List<Script>,
}
