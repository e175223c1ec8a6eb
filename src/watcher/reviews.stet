// Following the reviewers' folder. The scan that comes next publishes what has changed.
part of watcher

// Saves the reviews that have changed, and adds their conversations to `lagging`.
fn follow_reviews(folders: Folders, edit folder: ReviewFolder, edit lagging: Set<Text>) {
  news = folders.published.languages.map(language => folder.look(language)).filter(is_news)
  if tasks.is_canceled() { return }

  for findings in news {
    reviewed = state.change((saved, _) => saved.record_reviews(findings)) catch e {
      as_cleanup(() => clean_up_unsaved_reviews(folders, news, lagging))
      fail e
    }

    lagging.extend(reviewed)
    hold = if findings.is_broken { ", and its orders are held until they can be read" } else { "" }
    alerts.note("the reviews in {findings.language} have changed{hold}")
  }
}

fn is_news(findings: Findings) -> Bool {
  not findings.changed_files.is_empty()
    or findings.is_broken != database.state().held_languages.has(findings.language)
}
