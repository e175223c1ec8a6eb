// Saving the writers' and the reviewers' files, and reading the published ones.
import json
import server/scenarios { read_file, remove_file, wait, write_file }
import /src/dialogue { Line, MaxLength }
import /src/publication { Publication }
import /src/reviews { Review }
import /src/samples { conversation_file, review_file, said }

// Saves a conversation in which Liv says each of these.
pub fn write_lines(name: Str, texts: [Str]) {
  lines = List.filled_by(texts.size, at => Line { ..said(texts[at]), id: "{at}" })
  write_file("dialogue/{name}.json", conversation_file(lines))
}

// Saves a conversation of one line, and gives a running worker time to see it.
pub fn write_limited(name: Str, max_length: MaxLength?, text: Str = "Köp", id: Str = "0") {
  write_file("dialogue/{name}.json", conversation_file([Line { ..said(text, max_length), id }]))
  wait(3s)
}

// More conversations than the watcher refreshes at once.
pub fn many_names() -> List<Text> { List.filled_by(40, number => "{number}") }

// Saves a German review of Liv's line, and gives a running worker time to see it.
pub fn write_review(name: Str, entries: [Review], text: Str = "Hej") {
  write_file("reviews/de/{name}.json", review_file(entries.map(it => (said(text).source, copy it))))
  wait(3s)
}

pub fn remove_review(name: Str) {
  remove_file("reviews/de/{name}.json")
  wait(3s)
}

// Returns a conversation's published translations, with "-" for a line that has none.
pub fn published(language: Str, name: Str) -> Text? {
  file = json.decode<Publication>(try read_file("out/{language}/{name}.json")) catch e {
    panic("{e}")
  }

  file.lines.map(line => copy (line.translation else "-")).join(" / ")
}
