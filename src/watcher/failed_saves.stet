// The worker stops if it can't save, and mustn't leave behind what it knows to be outdated.
part of watcher

fn clean_up_unsaved_edit(published: PublishedFolder, name: Str) {
  for language in published.languages { published.remove_outdated_file(name, language) }
}

// The scan that would have followed never comes, so this deals with the marks and the edits in its
// place.
fn clean_up_unsaved_reviews(folders: Folders, news: [Findings], lagging: Set<Text>) {
  Folders { dialogue, published, .. } = folders
  for findings in news {
    for name in database.state().newly_marked(findings) {
      published.remove_outdated_file(name, findings.language)
    }
  }

  for name in database.state().conversations.all().keys() {
    found = dialogue.read_lines(name) catch OutOfReach { .. } { continue }
    if not database.state().has_recorded(name, found) { clean_up_unsaved_edit(published, name) }
  }

  for name in lagging { _ = published.update_existing_files(name) }
}
