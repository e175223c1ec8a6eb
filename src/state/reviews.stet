// Recording what the reviewers' files say, and which languages they hold.
part of state

pub fn State.review_edition(self, language: Str) -> Int { @review_editions.get(language) else 0 }

pub fn State.has_recorded_reviews(self, language: Str, file: Str, found: ReviewFile) -> Bool {
  @review_files.read((language, file), had => had == found) else found.is_empty()
}

// All of a language's files change at once, so that a review which moves between two isn't undone.
// Returns the conversations to publish.
pub fn State.record_reviews(edit self, findings: Findings) -> List<Text> {
  claim keeps_work(old self, self)
  claim @held_languages.has(findings.language) == findings.is_broken

  // No draft from before a change can be placed after it.
  claim findings.changed_files.is_empty()
    or @review_edition(findings.language) > (old self).review_edition(findings.language)

  // No conversation's wait starts again, and every order runs its course.
  claim identical(@conversations, old @conversations) and identical(@orders, old @orders)

  Findings { language, changed_files, is_broken } = findings
  @held_languages.retain(it => it != language)
  if is_broken { @held_languages.push(language) }
  if changed_files.is_empty() { return [] }

  @review_editions.put(language, @review_edition(language) + 1)
  var changed_in = Map<Source, List<Text>>()
  for file, found in changed_files {
    for source in @record_review_file(language, file, found) {
      changed_in.get_or_insert(source, []).push(file)
    }
  }

  // Thousands of files may speak of one source, so its entry is only edited once.
  for source, files in changed_in {
    said = files.flat_map(file => copy (changed_files[file].get(source) else []))
    @edit_entry(source, entry => entry.record_reviews(language, Set.of(files), said))
  }

  for (name, set_back_in) in @setbacks(:all) {
    if set_back_in == language { @start_afresh_if_done(name, language) }
  }

  @conversations_with(changed_in.keys())
}

// Returns the sources that the file now says something else of.
fn State.record_review_file(
  edit self,
  language: Str,
  file: Str,
  found: ReviewFile,
) -> List<Source> {
  had = @review_files.get((language, file)) else ReviewFile()
  sources = found.keys().filter(it => had.get(it) != found.get(it))
    + had.keys().filter(it => not found.has(it))
  if found.is_empty() {
    @review_files.remove((language, file))
  } else {
    @review_files.put((language, file), found)
  }

  sources
}

pub fn State.lift_holds(edit self) { @held_languages = [] }

pub fn State.reviewed_conversations(self) -> List<Text> {
  var sources = List<Source>()
  for row in @review_files.all() { sources += row.read(found => found.keys()) }
  @conversations_with(sources)
}

// Returns the conversations with a source that these findings mark another text wrong for.
pub fn State.newly_marked(self, findings: Findings) -> List<Text> {
  var sources = List<Source>()
  for _, found in findings.changed_files {
    for source, said in found {
      known = @entry(source).reviews
      is_news = said.any(review => {
        review.wrong is some(text) and known.marks_on(review.language, text).is_empty()
      })

      if is_news { sources.push(source) }
    }
  }

  @conversations_with(sources)
}
