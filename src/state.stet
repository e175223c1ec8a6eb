// Everything that has to outlast a restart. The parts have the changes that can be made to it.
part state/store_rules, state/edits, state/reviews, state/orders
part state/deliveries, state/delivery_limits, state/setbacks

import server/rules
import server/saved_state
import server/store
import ./batching { Job }
import ./checks
import ./dialogue { Line, Source }
import ./limits { Limits }
import ./memory { Entry }
import ./orders { Delivery, Item, Order, OrderKey, Rejection }
import ./reviews { Findings, ReviewFile }

// A conversation as its file was last read. One whose file couldn't be read has no lines.
pub data Conversation {
  lines: List<Line>,
  changed_at: Moment,
  is_unreadable: Bool = false,

  // While it's unreadable, the lines that it had before, which mending it is likely to bring back.
  hidden_lines: List<Line> = [],
}

pub fn Conversation.has_settled(self, quiet_since: Moment) -> Bool { @changed_at <= quiet_since }

pub data ConversationIndexes {
  source: store.Index<memory.Key>,
  hidden_source: store.Index<memory.Key>,
}

pub ConversationIndexes is store.Indexes<Text, Conversation> {
  fn add_keys(edit self, _name: Text, conversation: Conversation) {
    claim every key: memory.Key {
      @source.has(key)
        == ((old @source).has(key)
          or any line in conversation.lines { memory.key(line.source) == key })
    }

    for line in conversation.lines { @source.add(memory.key(line.source)) }
    for line in conversation.hidden_lines { @hidden_source.add(memory.key(line.source)) }
  }
}

pub data OrderIndexes { conversation: store.Index<Text> }

pub OrderIndexes is store.Indexes<OrderKey, Order> {
  fn add_keys(edit self, _key: OrderKey, order: Order) {
    claim every item in order.open_items { @conversation.has(item.conversation) }

    for item in order.open_items { @conversation.add(item.conversation) }
  }
}

pub type State {
  pub readonly conversations: store.Table<Text, Conversation, store.InMemory, ConversationIndexes> =
    store.Table(),
  pub readonly memory: store.Table<memory.Key, Entry> = store.Table(),
  pub readonly orders: store.Table<OrderKey, Order, store.InMemory, OrderIndexes> = store.Table(),

  // The lines that have lost a source while it's on order, each with the last limit that it had
  // with it. They're filed by that source and the conversation's name, and
  // state/delivery_limits.stet says how they count.
  lost_lines: store.Table<(memory.Key, Text), Limits> = store.Table(),

  // The two setbacks of state/setbacks.stet: the translators who have had a conversation's lines
  // released, and the conversations that are to be ordered alone since a refusal.
  pub readonly passed_over: store.Table<SetbackKey, List<Text>> = store.Table(),
  ordered_alone: store.Table<SetbackKey, ()> = store.Table(),

  // A language stays here when its last translator leaves, so that its files don't go stale.
  pub readonly published_languages: List<Text> = [],

  // What each reviewer's file last said, by its language and name. The memory has it by source.
  pub readonly review_files: store.Table<(Text, Text), ReviewFile> = store.Table(),

  // How often each language's reviews have changed, which tells whether a draft is out of date.
  review_editions: store.Table<Text, Int> = store.Table(),

  // Nothing is ordered in these, since they have reviews that can't be read.
  pub readonly held_languages: List<Text> = [],
}

pub State is store.Tables

pub fn State.new() -> State { State {} }

pub const database = saved_state.Database<State>.new()

// Returns once the edits are on disk.
pub fn change<T: Copy + Owned>(edits: saved_state.Edit<State, T>) -> T {
  database.change(rules.no_caller(), edits)
}

pub fn State.add_published_languages(edit self, languages: [Text]) {
  for language in languages { @published_languages.push_unique(language) }
}

pub fn State.entry(self, source: Source) -> Entry {
  @memory.get(memory.key(source)) else Entry(source)
}

pub spec fn State.filed_under(self, source: Source) -> Entry {
  @memory.row(memory.key(source)) else Entry(source)
}

pub spec fn State.needs_order(self, line: Line, language: Str) -> Bool {
  entry = @filed_under(line.source)
  not (entry.is_on_order(language) or entry.covers(line, language))
}

pub fn State.with_entries(self, lines: [Line]) -> List<(Line, Entry)> {
  claim result.size == lines.size
  claim every i, line in lines { result[i] == (line, @filed_under(line.source)) }

  lines.map(line => (copy line, @entry(line.source)))
}

fn State.edit_entry<T: Owned>(edit self, source: Source, edits: fn(edit Entry) -> T) -> T {
  var entry = @entry(source)
  outcome = edits(edit entry)
  @memory.put(memory.key(source), entry)
  outcome
}
