// Keeps the folder that the game reads. Each pub method that returns a Bool logs what goes wrong,
// and returns false if it has to be tried again.
import io
import ./alerts
import ./dialogue { Line }
import ./json_files
import ./memory { Entry }
import ./publication
import ./state { database }

pub type PublishedFolder { path: Path, pub readonly languages: List<Text> }

pub fn PublishedFolder.new(path: Path, languages: [Text]) -> PublishedFolder {
  PublishedFolder { path, languages }
}

fn PublishedFolder.subfolder(self, language: Str) -> Path { "{@path}/{language}" }

fn PublishedFolder.file(self, name: Str, language: Str) -> Path {
  "{@subfolder(language)}/{name}.json"
}

// Returns the name of each conversation that has a file, once for each language that it's in.
pub fn PublishedFolder.list_conversations(self) -> List<Text> {
  @languages.flat_map(language => {
    subject = "listing what's published in {language}"
    names = json_files.list_stems(@subfolder(language)) catch e {
      if e.reason is not :missing { alerts.raise(subject, e.unquoted()) }
      return List<Text>()
    }

    alerts.clear(subject)
    names
  })
}

// Makes the conversation's file in every language show these lines. With none, it has no files.
pub fn PublishedFolder.update_all_files(self, name: Str, lines: [Line]) -> Bool {
  @update_files(name, lines, @languages)
}

// This is for when the writers' file can't be looked at. So it doesn't bring back a file that's
// missing, which may have been removed for an edit that couldn't be saved.
pub fn PublishedFolder.update_existing_files(self, name: Str) -> Bool {
  conversation = database.state().conversations.get(name) else return true
  present = @languages.filter(language => io.exists(@file(name, language)) catch _ { true })
  @update_files(name, conversation.lines, present)
}

// A restored backup or a copied file can leave a conversation published that the saved data doesn't
// know. But a file with its name may be someone else's, so it has to look like ours.
pub fn PublishedFolder.remove_unknown_conversation(self, name: Str) -> Bool {
  @update_files(name, [], @languages.filter(language => @looks_like_ours(name, language)))
}

// This is for a worker that's stopping, and won't get to update the file.
pub fn PublishedFolder.remove_outdated_file(self, name: Str, language: Str) {
  io.remove(@file(name, language)) catch e {
    alerts.note("withdrawing {name} in {language}: {e.unquoted()}")
  }
}

fn PublishedFolder.looks_like_ours(self, name: Str, language: Str) -> Bool {
  subject = "checking {language}/{name}.json"
  file = @file(name, language)
  is_ours = (io.stat(file)?.kind == :file and publication.has_its_form(io.read(file))) catch e {
    alerts.raise(subject, e.unquoted())
    return false
  }

  alerts.clear(subject)
  is_ours
}

fn PublishedFolder.update_files(self, name: Str, written: [Line], languages: [Text]) -> Bool {
  lines = database.state().with_entries(written)
  var is_done = true
  for language in languages {
    refused = lines.flat_map(((line, entry)) => entry.refused_corrections(line, language))
    alerts.report("correcting {name} in {language}", refused)

    subject = "publishing {name} in {language}"
    @write_file(name, lines, language) catch e {
      alerts.raise(subject, e.unquoted())
      is_done = false
      continue
    }

    alerts.clear(subject)
  }

  is_done
}

fn PublishedFolder.write_file(self, name: Str, lines: [(Line, Entry)], language: Str) {
  claim before io.save(_, contents, _) { contents == publication.render(lines, language).bytes }

  if lines.is_empty() { return @remove_file_without_lines(name, language) }

  file = @file(name, language)
  rendered = publication.render(lines, language)
  is_current = (io.read(file) == rendered.bytes) catch _ { false }
  if is_current { return }

  io.make_folders(@subfolder(language), durable: false)
  io.save(file, rendered) catch e {
    io.remove(file)  // On a full disk, no file is better than an outdated one.
    fail e
  }
}

fn PublishedFolder.remove_file_without_lines(self, name: Str, language: Str) {
  file = @file(name, language)
  was_there = io.exists(file) catch _ { true }
  io.remove(file)
  if was_there {
    alerts.note(
      "removed {language}/{name}.json, since its conversation is missing, empty or unreadable"
    )
  }
}
