// The task that follows the writers' edits and the reviews, and keeps the published files in step.
import error
import io
import tasks
import ./alerts
import ./dialogue_folder { DialogueFolder, OutOfReach }
import ./progress { Instant, Progress }
import ./published_folder { PublishedFolder }
import ./review_folder { ReviewFolder }
import ./reviews { Findings }
import ./sightings { Sighting }
import ./state { database }

const scan_interval = 2s

// A scan that sweeps also looks for published files that the saved data doesn't know.
const sweep_interval = 30s

type Outcome = visited(Text, Sighting?) | unreached(OutOfReach) | unsaved(error.Error)

pub data Folders { dialogue: DialogueFolder, published: PublishedFolder, reviews: Path? }

pub fn run(folders: Folders) {
  // A power cut mustn't bring back a translation that has been withdrawn.
  claim before io.save(_, _, is_durable) { is_durable }
  claim before io.remove(_, is_durable) { is_durable }

  var seen = Map<Text, Sighting>(), reviewers = folders.reviews.map(path => ReviewFolder(path))

  // These conversations' published files may be behind their reviews.
  var lagging = Set.of(database.state().reviewed_conversations())
  var next_sweep = Clock.monotonic()
  loop {
    // This comes first, since orders and deliveries only wait for a scan.
    if edit reviewers is some(folder) { follow_reviews(folders, edit folder, edit lagging) }

    for name in Progress.take_translated().union(lagging) { seen.swap_remove(name) }
    sweeps = Clock.monotonic() >= next_sweep
    seen = scan(folders, seen, sweeps) catch OutOfReach { cause } {
      alerts.raise("listing the dialogue", cause.unquoted())
      Progress.report_scan(none)
      Map()
    }

    if Progress.has_scanned() {
      if sweeps { next_sweep = Clock.monotonic() + sweep_interval }
      lagging.retain(name => not seen.has(name) and database.state().conversations.has(name))
    } else {
      lagging.retain(name => not folders.published.update_existing_files(name))
    }

    if tasks.sleep(scan_interval) is not :woke { return }
  }
}

// Saves the reviews that have changed, and adds their conversations to `lagging`.
fn follow_reviews(folders: Folders, edit folder: ReviewFolder, edit lagging: Set<Text>) {
  news = folders.published.languages.map(language => folder.look(language)).filter(is_news)
  if tasks.is_canceled() { return }

  for findings in news {
    reviewed = state.change((saved, _) => saved.record_reviews(findings)) catch e {
      as_cleanup(() => withdraw_unsaved(folders, news, lagging))
      fail e
    }

    lagging.extend(reviewed)
    hold = if findings.is_broken { ", and its orders are held until they can be read" } else { "" }
    alerts.note("the reviews in {findings.language} have changed{hold}")
  }
}

fn is_news(findings: Findings) -> Bool {
  not findings.changed_files.is_empty()
    or findings.is_broken != database.state().held_languages.has(findings.language)
}

// The worker stops if it can't save a review, so the scan that would have followed never comes.
// This takes down the marked and outdated translations in its place.
fn withdraw_unsaved(folders: Folders, news: [Findings], lagging: Set<Text>) {
  for findings in news {
    for name in database.state().newly_marked(findings) {
      folders.published.remove_outdated_file(name, findings.language)
    }
  }

  withdraw_edited(folders)
  for name in lagging { _ = folders.published.update_existing_files(name) }
}

fn withdraw_edited(folders: Folders) {
  for name in database.state().conversations.all().keys() {
    found = folders.dialogue.read_lines(name) catch OutOfReach { .. } { continue }
    if not database.state().has_recorded(name, found) { withdraw(folders, name) }
  }
}

// Returns the files that have been dealt with. The next scan tries any other again.
fn scan(folders: Folders, seen: Map<Text, Sighting>, sweeps: Bool) -> Map<Text, Sighting> {
  started_at = Instant.now()
  written = folders.dialogue.list_conversations()
  var names = Set.of(database.state().conversations.all().keys())
  names.extend(written)
  if sweeps { names.extend(folders.published.list_conversations()) }

  // A failed save stops the worker, but only once every edited conversation has been withdrawn.
  outcomes = tasks.map(names.keys(), max_tasks: sightings.visits_at_once, name => {
    file = folders.dialogue.file(name)
    sighting = sightings.visit(file, seen.get(name), () => refresh(folders, name)) catch e {
      return match e {
        OutOfReach(it) => Outcome.unreached(it)
        error.Error(it) => Outcome.unsaved(it)
      }
    }

    Outcome.visited(name, sighting)
  })

  var visited = Map<Text, Sighting>(), unreached: OutOfReach? = none
  for outcome in take outcomes {
    if outcome is :unsaved(e) { fail e }
    if outcome is :unreached(e) { unreached = e }
    if outcome is :visited(name, some(sighting)) { visited[name] = sighting }
  }

  if unreached is some(e) { fail e }
  alerts.clear("listing the dialogue")
  Progress.report_scan(started_at)
  visited
}

// Brings a conversation and its published files up to date. Returns false if it has to be tried
// again.
fn refresh(folders: Folders, name: Str) -> Bool {
  var is_edit_saved = false
  loop {
    found = folders.dialogue.read_lines(name) catch e {
      // Its files are known to be outdated.
      if is_edit_saved { _ = folders.published.update_existing_files(name) }
      fail e
    }

    if tasks.is_canceled() { return false }

    // An edit is dated again if the clock has been set back past it, so that it can still settle.
    now = Instant.now()
    is_postdated = database.state().conversations.read(name, it => it.changed_at > now.date) == true
    has_changed = not database.state().has_recorded(name, found)

    // If the file can't be read, no translation is known to be current, so all are withdrawn.
    if not (has_changed or is_postdated) {
      return publish(folders.published, name) and found is not none
    }

    // The file may be edited again while this waits for the disk, so it's read once more.
    Progress.report_edit(name, now)
    state.change((saved, _) => saved.record_edit(name, found, now.date)) catch e {
      as_cleanup(() => withdraw(folders, name))
      fail e
    }

    is_edit_saved = true
    if has_changed { alerts.note("{name} has changed") }
  }
}

// The worker stops if it can't save an edit, and mustn't leave behind what it knows to be outdated.
fn withdraw(folders: Folders, name: Str) {
  for language in folders.published.languages {
    folders.published.remove_outdated_file(name, language)
  }
}

// A conversation is known for as long as it may have published files, so a crash orphans none.
// It stays known while its file can't be read, which tells that from a file that was removed.
fn publish(published: PublishedFolder, name: Str) -> Bool {
  conversation =
    database.state().conversations.get(name) else return published.remove_unknown_conversation(name)
  is_done = published.update_all_files(name, conversation.lines)
  is_gone = conversation.lines.is_empty() and not conversation.is_unreadable
  if is_done and is_gone { state.change((saved, _) => saved.forget(name)) }
  is_done
}
