// A scan, which saves each conversation that has been edited, and publishes it.
part of watcher

type Outcome = visited(Text, Sighting?) | unreached(OutOfReach) | unsaved(error.Error)

// Returns the files that have been dealt with. The next scan tries any other again.
fn scan(folders: Folders, seen: Map<Text, Sighting>, sweeps: Bool) -> Map<Text, Sighting> {
  started_at = Instant.now()
  written = folders.dialogue.list_conversations()
  var names = Set.of(database.state().conversations.all().keys())
  names.extend(written)
  if sweeps { names.extend(folders.published.list_conversations()) }

  // A failed save stops the worker, but only once every edited conversation has been withdrawn.
  outcomes = tasks.map(names.keys(), max_tasks: sightings.visits_at_once, name => {
    file = folders.dialogue.file(name)
    sighting = sightings.visit(file, seen.get(name), () => refresh(folders, name)) catch e {
      return match e {
        OutOfReach(it) => Outcome.unreached(it)
        error.Error(it) => Outcome.unsaved(it)
      }
    }

    Outcome.visited(name, sighting)
  })

  var visited = Map<Text, Sighting>(), unreached: OutOfReach? = none
  for outcome in take outcomes {
    if outcome is :unsaved(e) { fail e }
    if outcome is :unreached(e) { unreached = e }
    if outcome is :visited(name, some(sighting)) { visited[name] = sighting }
  }

  if unreached is some(e) { fail e }
  alerts.clear("listing the dialogue")
  Progress.report_scan(started_at)
  visited
}

// Brings a conversation and its published files up to date. Returns false if it has to be tried
// again.
fn refresh(folders: Folders, name: Str) -> Bool {
  var is_edit_saved = false
  loop {
    found = folders.dialogue.read_lines(name) catch e {
      // Its files are known to be outdated.
      if is_edit_saved { _ = folders.published.update_existing_files(name) }
      fail e
    }

    if tasks.is_canceled() { return false }

    // An edit is dated again if the clock has been set back past it, so that it can still settle.
    now = Instant.now()
    is_postdated = database.state().conversations.read(name, it => it.changed_at > now.date) == true
    has_changed = not database.state().has_recorded(name, found)

    // If the file can't be read, no translation is known to be current, so all are withdrawn.
    if not (has_changed or is_postdated) {
      return publish(folders.published, name) and found is not none
    }

    // The file may be edited again while this waits for the disk, so it's read once more.
    Progress.report_edit(name, now)
    state.change((saved, _) => saved.record_edit(name, found, now.date)) catch e {
      as_cleanup(() => clean_up_unsaved_edit(folders.published, name))
      fail e
    }

    is_edit_saved = true
    if has_changed { alerts.note("{name} has changed") }
  }
}

// A conversation is known for as long as it may have published files, so a crash orphans none.
// It stays known while its file can't be read, which tells that from a file that was removed.
fn publish(published: PublishedFolder, name: Str) -> Bool {
  conversation =
    database.state().conversations.get(name) else return published.remove_unknown_conversation(name)

  is_done = published.update_all_files(name, conversation.lines)
  is_gone = conversation.lines.is_empty() and not conversation.is_unreadable
  if is_done and is_gone { state.change((saved, _) => saved.forget(name)) }
  is_done
}
