// Values that several modules' tests build.
import json
import ./dialogue { Line, MaxLength, Source }
import ./reviews { Findings, Review, ReviewFile }

// A line of Liv's, whose id is its text.
pub fn said(text: Str, max_length: MaxLength? = none) -> Line {
  Line { id: text, source: Source { speaker: "Liv", text }, max_length }
}

pub fn at_minute(minutes: Int) -> Moment { Moment.epoch() + 1m * minutes }

pub fn correction(right: Str, file: Str = "1.json") -> Review {
  Review { language: "de", file, right }
}

pub fn mark(wrong: Str, comment: Text? = none, file: Str = "1.json") -> Review {
  Review { language: "de", file, wrong, comment }
}

// de/1.json now says just this, of Liv's line with that text.
pub fn reviewed(text: Str, entries: [Review]) -> Findings {
  var found = ReviewFile()
  if not entries.is_empty() { found[said(text).source] = entries }
  Findings { language: "de", changed_files: Map.of_pairs([("1.json", found)]) }
}

// Returns the JSON that a writer would save.
pub fn conversation_file(lines: [Line]) -> Text {
  written = lines.map(line => {
    Source { speaker, text, context } = line.source
    var object = json.object().put("id", line.id).put("speaker", speaker).put("text", text)
    if not context.is_empty() { object = object.put("context", context) }
    if line.max_length is some(limit) { object = object.put("max_length", limit) }
    object.finish()
  })

  "\{\"lines\": [{written.join(",")}]}"
}

// Returns the JSON that a reviewer would save.
pub fn review_file(entries: [(Source, Review)]) -> Text {
  written = entries.map(((source, review)) => {
    var entry = json.object().put("source", source)
    if review.wrong is some(text) { entry = entry.put("wrong", text) }
    if review.right is some(text) { entry = entry.put("right", text) }
    if review.comment is some(text) { entry = entry.put("comment", text) }
    entry.finish()
  })

  "\{\"lines\": [{written.join(",")}]}"
}
