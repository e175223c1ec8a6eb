// Everything that has to outlast a restart, and the changes that can be made to it.
import server/rules
import server/saved_state
import server/store
import ./dialogue { Line, Source }
import ./memory { Entry }

// A conversation as its file was last read.
pub data Conversation { lines: List<Line>, changed_at: Moment }

pub type State {
  pub readonly conversations: store.Table<Text, Conversation> = store.Table(),
  pub readonly memory: store.Table<memory.Key, Entry> = store.Table(),

  // A language stays here when its last translator leaves, so that its files don't go stale.
  pub readonly published_languages: List<Text> = [],
}

pub State is store.Tables

pub State is saved_state.Stored {
  fn rules(_before: State, _after: State, edit _tx: saved_state.Tx) {}
}

pub const database = saved_state.Database<State>.new()

// Returns once the edits are on disk.
pub fn change<T: Copy + Owned>(edits: saved_state.Edit<State, T>) -> T {
  database.change(rules.no_caller(), edits)
}

// A conversation that isn't known has no lines.
pub fn State.has_lines(self, name: Str, lines: [Line]) -> Bool {
  @conversations.read(name, known => known.lines == lines) else lines.is_empty()
}

pub fn State.record_edit(edit self, name: Str, lines: [Line], now: Moment) {
  @conversations.put(name, Conversation { lines, changed_at: now })
}

pub fn State.forget(edit self, name: Str) { @conversations.remove(name) }

pub fn State.publish_in(edit self, languages: [Text]) {
  for language in languages { @published_languages.push_unique(language) }
}

pub fn State.entry(self, source: Source) -> Entry {
  @memory.get(memory.key(source)) else Entry(source)
}
