// Looks through the reviewers' folder for what has changed since it was last saved.
import io
import tasks
import ./alerts
import ./json_files
import ./reviews { Findings, ReviewFile }
import ./sightings { Sighting }
import ./state { database }

// `seen` has the files that have been dealt with, by their language and name.
pub type ReviewFolder { path: Path, seen: Map<(Text, Text), Sighting> = Map() }

pub fn ReviewFolder.new(path: Path) -> ReviewFolder { ReviewFolder { path } }

type Outcome = visited(Sighting?, changed: ReviewFile?) | unreadable(problem: Text)

// What can't be listed or read is left out of the changes, so what it last said stands.
pub fn ReviewFolder.look(edit self, language: Str) -> Findings {
  subject = "reading the reviews in {language}"
  files = @list_files(language) catch e {
    alerts.raise(subject, e.unquoted())
    return Findings { language, is_broken: true }
  }

  var changed_files = Map<Text, ReviewFile>(), problems = List<Text>()
  listed = Set.of(files)
  for (_, file) in database.state().review_files.all().under(language).keys() {
    if not listed.has(file) { changed_files[file] = ReviewFile() }
  }

  outcomes = tasks.map(files, max_tasks: sightings.visits_at_once, file => @visit(language, file))
  @seen.retain(((seen_in, _), _) => seen_in != language)
  for at, file in files {
    match outcomes[at] {
      :visited(sighting, changed) => {
        if sighting is some(it) { @seen[(language, file)] = it }
        if changed is some(found) { changed_files[file] = found }
      }
      :unreadable(problem) => problems.push("{language}/{file}: {problem}")
    }
  }

  alerts.report(subject, problems)
  Findings { language, changed_files, is_broken: not problems.is_empty() }
}

// Only a listing says that a file or a language is gone. Failing to open one doesn't, since the
// whole folder may have gone out of reach meanwhile.
fn ReviewFolder.list_files(self, language: Str) -> List<Text> {
  if not io.list_names(@path).has(language) { return [] }
  json_files.list("{@path}/{language}")
}

fn ReviewFolder.visit(self, language: Str, file: Str) -> Outcome {
  path: Path = "{@path}/{language}/{file}"
  var changed: ReviewFile? = none
  sighting = sightings.visit(path, @seen.get((language, file)), () => {
    found = reviews.parse(io.read(path), language, file)
    if not database.state().has_recorded_reviews(language, file, found) { changed = found }
    true
  }) catch e {
    return :unreadable("{e}")
  }

  :visited(sighting, changed)
}
