// Everything that has to outlast a restart, and the changes that can be made to it.
import server/rules
import server/saved_state
import server/store
import ./batching { Job }
import ./checks
import ./dialogue { Line, Source }
import ./limits { Limits }
import ./memory { Entry }
import ./orders { Delivery, Item, Order, OrderKey, Rejection }
import ./reviews { Findings, Reviews }

// A conversation as its file was last read. One whose file couldn't be read has no lines.
pub data Conversation {
  lines: List<Line>,
  changed_at: Moment,
  is_unreadable: Bool = false,

  // While it's unreadable, the lines that it had before, which mending it is likely to bring back.
  hidden_lines: List<Line> = [],
}

pub fn Conversation.has_settled(self, quiet_since: Moment) -> Bool { @changed_at <= quiet_since }

pub data ConversationIndexes {
  source: store.Index<memory.Key>,
  hidden_source: store.Index<memory.Key>,
}

pub ConversationIndexes is store.Indexes<Text, Conversation> {
  fn add_keys(edit self, _name: Text, conversation: Conversation) {
    claim every key: memory.Key {
      @source.has(key)
        == ((old @source).has(key)
          or any line in conversation.lines { memory.key(line.source) == key })
    }

    for line in conversation.lines { @source.add(memory.key(line.source)) }
    for line in conversation.hidden_lines { @hidden_source.add(memory.key(line.source)) }
  }
}

pub data OrderIndexes { conversation: store.Index<Text> }

pub OrderIndexes is store.Indexes<OrderKey, Order> {
  fn add_keys(edit self, _key: OrderKey, order: Order) {
    claim every item in order.open_items { @conversation.has(item.conversation) }

    for item in order.open_items { @conversation.add(item.conversation) }
  }
}

pub type State {
  pub readonly conversations: store.Table<Text, Conversation, store.InMemory, ConversationIndexes> =
    store.Table(),
  pub readonly memory: store.Table<memory.Key, Entry> = store.Table(),
  pub readonly orders: store.Table<OrderKey, Order, store.InMemory, OrderIndexes> = store.Table(),

  // The lines that have lost a source while it's on order, each with the last limit that it had
  // with it. They're filed by that source and the conversation's name.
  lost_lines: store.Table<(memory.Key, Text), Limits> = store.Table(),

  // The translators who have had lines released, by the conversation's name and the language.
  pub readonly passed_over: store.Table<(Text, Text), List<Text>> = store.Table(),

  // The conversations that are to be ordered alone since a refusal, with the same keys.
  ordered_alone: store.Table<(Text, Text), ()> = store.Table(),

  // A language stays here when its last translator leaves, so that its files don't go stale.
  pub readonly published_languages: List<Text> = [],

  // What each reviewer's file last said, by its language and name. The memory has it by source.
  pub readonly review_files: store.Table<(Text, Text), Reviews> = store.Table(),

  // How often each language's reviews have changed, which tells whether a draft is out of date.
  review_editions: store.Table<Text, Int> = store.Table(),

  // Nothing is ordered in these, since they have reviews that can't be read.
  pub readonly held_languages: List<Text> = [],
}

pub State is store.Tables

pub fn State.new() -> State { State {} }

pub State is saved_state.Stored {
  fn rules(before: State, after: State, edit tx: saved_state.Tx) {
    tx.guard_rule("nothing is ordered twice", orders_only_what_is_needed(before, after))
    tx.guard_rule("an order is final once it's saved", orders_are_final(before, after))
    kept_translations = tx.keeps_rule("no translation is lost", keeps_translations(before, after))
    proved require kept_translations
  }
}

fn orders_only_what_is_needed(before: State, after: State) -> Bool {
  after.orders.all_changes(before.orders, (_, earlier, later) => match (earlier, later) {
    (none, some(order)) => not order.repeats_a_source() and order.open_items.all(item => {
      before.entry(item.line.source).needs_order(item.line, order.language)
        and after.entry(item.line.source).is_on_order(order.language)
    })
    else => true
  })
}

// The portal may have the order already, and its deliveries name nothing but an item's number.
fn orders_are_final(before: State, after: State) -> Bool {
  after.orders.all_changes(before.orders, (_, earlier, later) => match (earlier, later) {
    (some(had), some(has)) => has.is_what_is_left_of(had)
    else => true
  })
}

fn keeps_translations(before: State, after: State) -> Bool {
  after.memory.all_changes(before.memory, (_, earlier, later) => match (earlier, later) {
    (some(had), some(has)) =>
      has.source == had.source and memory.keeps_all(had.translations, has.translations)
    (some(had), none) => had.translations.is_empty()
    (none, _) => true
  })
}

// The same rule, over every row.
spec fn keeps_work(before: State, after: State) -> Bool {
  every key: memory.Key {
    if before.memory.row(key) is some(had) {
      after.memory.row(key) is some(has)
        and has.source == had.source
        and memory.keeps_all(had.translations, has.translations)
    }
  }
}

pub const database = saved_state.Database<State>.new()

// Returns once the edits are on disk.
pub fn change<T: Copy + Owned>(edits: saved_state.Edit<State, T>) -> T {
  database.change(rules.no_caller(), edits)
}

// `found` is none for a file that can't be read. A conversation that isn't known has no lines.
pub fn State.has_recorded(self, name: Str, found: List<Line>?) -> Bool {
  claim if result { (@conversations.row(name)?.lines else []) == (found else []) }

  // Reading a file again isn't an edit, or no conversation would ever settle.
  claim if @conversations.row(name) is some(it) and not it.is_unreadable and found == it.lines {
    result
  }

  lines = found else []
  @conversations.read(name, it => it.lines == lines and it.is_unreadable == (found is none))
    else lines.is_empty()
}

pub fn State.record_edit(edit self, name: Str, found: List<Line>?, now: Moment) {
  // Every edit starts the wait for its conversation to settle again.
  claim @conversations.row(name) is some(it)
    and it.lines == (found else [])
    and it.changed_at == now

  // An order may list thousands of conversations, so an edit to one mustn't rewrite it.
  claim identical(@orders, old @orders)

  last_read = @last_read_lines(name)
  @remember_lost_lines(name, last_read, found else [])
  if found is some(lines) {
    @conversations.put(name, Conversation { lines, changed_at: now })
  } else {
    @conversations.put(name, Conversation {
      lines: [],
      changed_at: now,
      is_unreadable: true,
      hidden_lines: last_read,
    })
  }

  set_back = @passed_over.all().under(name).keys() + @ordered_alone.all().under(name).keys()
  for (_, language) in set_back { @start_afresh_if_done(name, language) }
}

fn State.last_read_lines(self, name: Str) -> List<Line> {
  @conversations.read(name, it => it.lines + it.hidden_lines) else []
}

fn State.remember_lost_lines(edit self, name: Str, before: [Line], after: [Line]) {
  kept = Set.of(after.map(line => (copy line.id, copy line.source)))
  lost = before.filter(line => not kept.has((line.id, line.source)))
  for source, lines in lost.group_by(line => copy line.source) {
    if not @is_on_any_order(source) { continue }
    key = (memory.key(source), name)
    var last_seen = @lost_lines.get(key) else Limits()
    for line in lines { last_seen[(name, line.id)] = line.max_length }
    @lost_lines.put(key, last_seen)
  }
}

fn State.forget_lost_lines(edit self, source: Source) {
  if not @is_on_any_order(source) { _ = @lost_lines.remove_range(:under(memory.key(source))) }
}

fn State.is_on_any_order(self, source: Source) -> Bool {
  @memory.read(memory.key(source), entry => entry.is_on_any_order()) == true
}

// Returns the lines that had the item's source when it was ordered. One that doesn't have it now is
// here with the last limit that it had with it.
fn State.last_limits(self, item: Item) -> Limits {
  var found = item.ordered_limits()
  for row in @lost_lines.all().under(memory.key(item.line.source)) {
    for line, limit in row.value() {
      if found.has(line) { found[line] = limit }
    }
  }

  found
}

pub fn State.forget(edit self, name: Str) { @conversations.remove(name) }

pub fn State.publish_in(edit self, languages: [Text]) {
  for language in languages { @published_languages.push_unique(language) }
}

pub fn State.review_edition(self, language: Str) -> Int { @review_editions.get(language) else 0 }

pub fn State.has_recorded_reviews(self, language: Str, file: Str, found: Reviews) -> Bool {
  @review_files.read((language, file), had => had == found) else found.is_empty()
}

pub fn State.reviewed_conversations(self) -> List<Text> {
  var sources = List<Source>()
  for row in @review_files.all() { sources += row.read(found => found.keys()) }
  @conversations_with(sources)
}

// Returns the conversations with a source that these findings mark another text wrong for.
pub fn State.newly_marked(self, findings: Findings) -> List<Text> {
  var sources = List<Source>()
  for _, found in findings.changed_files {
    for source, said in found {
      known = @entry(source).reviews
      is_news = said.any(review => {
        review.wrong is some(text) and known.marks_on(review.language, text).is_empty()
      })

      if is_news { sources.push(source) }
    }
  }

  @conversations_with(sources)
}

pub fn State.lift_holds(edit self) { @held_languages = [] }

// All of a language's files change at once, so that a review which moves between two isn't undone.
// Returns the conversations to publish.
pub fn State.record_reviews(edit self, findings: Findings) -> List<Text> {
  claim keeps_work(old self, self)
  claim @held_languages.has(findings.language) == findings.is_broken

  // No draft from before a change can be placed after it.
  claim findings.changed_files.is_empty()
    or @review_edition(findings.language) > (old self).review_edition(findings.language)

  // No conversation's wait starts again, and every order runs its course.
  claim identical(@conversations, old @conversations) and identical(@orders, old @orders)

  Findings { language, changed_files, is_broken } = findings
  @held_languages.retain(it => it != language)
  if is_broken { @held_languages.push(language) }
  if changed_files.is_empty() { return [] }

  @review_editions.put(language, @review_edition(language) + 1)
  var changed_in = Map<Source, List<Text>>()
  for file, found in changed_files {
    for source in @record_review_file(language, file, found) {
      changed_in.get_or_insert(source, []).push(file)
    }
  }

  // Thousands of files may speak of one source, so its entry is only edited once.
  for source, files in changed_in {
    said = files.flat_map(file => copy (changed_files[file].get(source) else []))
    @edit_entry(source, entry => entry.record_reviews(language, Set.of(files), said))
  }

  for (name, set_back_in) in @passed_over.all().keys() + @ordered_alone.all().keys() {
    if set_back_in == language { @start_afresh_if_done(name, language) }
  }

  @conversations_with(changed_in.keys())
}

// Returns the sources that the file now says something else of.
fn State.record_review_file(edit self, language: Str, file: Str, found: Reviews) -> List<Source> {
  had = @review_files.get((language, file)) else Reviews()
  sources = found.keys().filter(it => had.get(it) != found.get(it))
    + had.keys().filter(it => not found.has(it))
  if found.is_empty() {
    @review_files.remove((language, file))
  } else {
    @review_files.put((language, file), found)
  }

  sources
}

pub fn State.entry(self, source: Source) -> Entry {
  @memory.get(memory.key(source)) else Entry(source)
}

pub spec fn State.filed_under(self, source: Source) -> Entry {
  @memory.row(memory.key(source)) else Entry(source)
}

pub spec fn State.needs_order(self, line: Line, language: Str) -> Bool {
  entry = @filed_under(line.source)
  not (entry.is_on_order(language) or entry.covers(line, language))
}

pub fn State.with_entries(self, lines: [Line]) -> List<(Line, Entry)> {
  claim result.size == lines.size
  claim every i, line in lines { result[i] == (line, @filed_under(line.source)) }

  lines.map(line => (copy line, @entry(line.source)))
}

fn State.edit_entry<T: Owned>(edit self, source: Source, edits: fn(edit Entry) -> T) -> T {
  var entry = @entry(source)
  outcome = edits(edit entry)
  @memory.put(memory.key(source), entry)
  outcome
}

// `found` has just the lines that have this source, each with its limit.
spec fn State.are_limits_of(self, source: Source, found: Limits) -> Bool {
  (every (name, id), limit in found {
    @conversations.row(name) is some(it) and it.lines.has(Line { id, source, max_length: limit })
  })
    and every name: Text {
      if @conversations.row(name) is some(it) {
        every line in it.lines { line.source != source or found.has((name, line.id)) }
      }
    }
}

fn State.conversations_with(self, sources: [Source]) -> List<Text> {
  claim every name: Text {
    if @conversations.row(name) is some(it) {
      every line in it.lines { not sources.has(line.source) or result.has(name) }
    }
  }

  var names = Set<Text>()
  for at, source in sources {
    invariant every name: Text {
      if @conversations.row(name) is some(it) {
        every line in it.lines { not sources[..at].has(line.source) or names.has(name) }
      }
    }

    names.extend(@conversations.all_with_key(it => it.source, memory.key(source)).keys())
  }

  names.keys()
}

// This takes all of an order's sources at once, so that it reads each conversation only once.
pub fn State.limits_of(self, sources: [Source]) -> Map<Source, Limits> {
  claim every source in sources {
    result.get(source) is some(found) and @are_limits_of(source, found)
  }

  var found = Map.of(sources, source => (copy source, Limits()))
  names = @conversations_with(sources)
  for at, name in names {
    invariant every source in sources { found.has(source) }
    invariant every source, sharing in found {
      every (done, id), limit in sharing {
        @conversations.row(done) is some(it)
          and it.lines.has(Line { id, source, max_length: limit })
      }
    }

    invariant every done in names[..at] {
      @conversations.row(done) is some(it) and limits.are_gathered(done, it.lines, found)
    }

    limits.gather(name, @indexed_conversation(name).lines, edit found)
  }

  found
}

// The same, for the lines that unreadable files had when they were last read.
fn State.hidden_limits_of(self, sources: [Source]) -> Map<Source, Limits> {
  var names = Set<Text>()
  for source in sources {
    names.extend(@conversations.all_with_key(it => it.hidden_source, memory.key(source)).keys())
  }

  var found = Map.of(sources, source => (copy source, Limits()))
  for name in names {
    limits.gather(name, @indexed_conversation(name).hidden_lines, edit found)
  }

  found
}

fn State.indexed_conversation(self, name: Str) -> Conversation {
  @conversations.get(name) else panic("an index names only conversations that are there")
}

// A file that can't be read may have had its limit lifted, as well as a typo put in.
fn State.is_limit_in_doubt(self, item: Item, current: Limits, limit: Int) -> Bool {
  is_current = current.any((_, it) => it == limit)
  not is_current and @last_limits(item).any(((name, _), ordered) => {
    ordered == limit and @conversations.read(name, it => it.is_unreadable) == true
  })
}

// Returns whether the verdict depends on a file that can't be read.
fn State.is_verdict_in_doubt(
  self,
  item: Item,
  line: Line,
  language: Str,
  translation: Str,
  current: Limits,
  hidden: Limits,
) -> Bool {
  faults = @entry(line.source).faults(line, language, translation)
  if faults.is_empty() {
    // If it's unfit for a hidden line, its source would be ordered again once the file is mended.
    hidden_line = Line { ..line, max_length: limits.tightest(hidden) }
    return not checks.faults(hidden_line, translation).is_empty()
  }

  faults.any(it => it is :too_long(_, limit) and @is_limit_in_doubt(item, current, limit))
}

pub fn State.passed_over_for(self, name: Str, language: Str) -> List<Text> {
  @passed_over.get((name, language)) else []
}

pub fn State.is_ordered_alone(self, name: Str, language: Str) -> Bool {
  @ordered_alone.has((name, language))
}

// If one of the order's conversations is to be ordered alone, it has no other.
pub spec fn State.is_kept_apart(self, order: Order) -> Bool {
  every item in order.open_items {
    if @is_ordered_alone(item.conversation, order.language) {
      every other in order.open_items { other.conversation == item.conversation }
    }
  }
}

// Returns the translators who have part of the conversation on order.
fn State.working_on(self, name: Str, language: Str) -> List<Text> {
  claim every translator: Text {
    result.has(translator) == @has_part_on_order(translator, name, language)
  }

  var found = List<Text>()
  for row in @orders.all_with_key(it => it.conversation, name) {
    invariant every translator in found { @has_part_on_order(translator, name, language) }
    invariant every key: OrderKey {
      if @orders.row(key) is some(it) and it.is_for(name, language) {
        _rest.rows_left().has(key) or found.has(it.translator)
      }
    }

    order = row.value()
    if order.language == language and order.open_items.any(item => item.conversation == name) {
      found.push(order.translator)
    }
  }

  found
}

spec fn State.has_part_on_order(self, translator: Str, name: Str, language: Str) -> Bool {
  any key: OrderKey {
    @orders.row(key) is some(it) and it.translator == translator and it.is_for(name, language)
  }
}

// A line that has no translation is on order or left to order, even while its file can't be read.
fn State.start_afresh_if_done(edit self, name: Str, language: Str) {
  is_done = (@passed_over.has((name, language)) or @is_ordered_alone(name, language))
    and @working_on(name, language).is_empty()
    and @last_read_lines(name).all(line => @entry(line.source).reusable(line, language) is not none)
  if not is_done { return }

  @passed_over.remove((name, language))
  @ordered_alone.remove((name, language))
}

// An earlier build may have had lines left to order that this one publishes as they are.
pub fn State.start_afresh_where_done(edit self) {
  for (name, language) in @passed_over.all().keys() + @ordered_alone.all().keys() {
    @start_afresh_if_done(name, language)
  }
}

// Someone may have been passed over since the jobs were drafted, and then the next batch decides.
pub fn State.start_afresh(edit self, jobs: [Job]) {
  for Job { conversation, language, passed_over, .. } in jobs {
    if @passed_over_for(conversation, language) == passed_over {
      @passed_over.remove((conversation, language))
    }
  }
}

fn State.may_have(self, translator: Str, name: Str, language: Str) -> Bool {
  not @passed_over_for(name, language).has(translator)
    or @working_on(name, language).has(translator)
}

// Returns false, and orders nothing, if a conversation or a review has changed since the order was
// drafted, or a conversation may no longer go to its translator, or share an order.
pub fn State.place(edit self, id: Str, order: Order, quiet_since: Moment) -> Bool {
  claim result
    == (not (old @held_languages).has(order.language)
      and order.review_edition == (old self).review_edition(order.language)
      and (old self).is_kept_apart(order)
      and every item in order.open_items {
        (old @conversations).row(item.conversation) is some(it)
          and it.changed_at <= quiet_since
          and (not (old self).passed_over_for(item.conversation, order.language)
              .has(order.translator)
            or (old self).has_part_on_order(order.translator, item.conversation, order.language))
      })

  claim if result {
    identical(@orders.row((order.translator, id)), some(order))
  } else {
    identical(self, old self)
  }

  claim keeps_work(old self, self)

  if @held_languages.has(order.language) { return false }
  if order.review_edition != @review_edition(order.language) { return false }

  is_current = order.conversations().all(name => {
    @conversations.read(name, it => it.has_settled(quiet_since)) == true
      and @may_have(order.translator, name, order.language)
      and (not @is_ordered_alone(name, order.language)
        or order.open_items.all(item => item.conversation == name))
  })

  if not is_current { return false }
  for item in order.open_items {
    @edit_entry(item.line.source, entry => entry.mark_ordered(order.language))
  }

  @orders.insert((order.translator, id), order)
  true
}

pub fn State.open_order(self, key: OrderKey) -> Order {
  @orders.get(key) else panic("an order stays open until its own courier closes it")
}

// An order is closed once it has no open items.
pub fn State.edit_order(edit self, key: OrderKey, edits: fn(edit Order)) {
  var order = @open_order(key)
  edits(edit order)
  if order.open_items.is_empty() { @orders.remove(key) } else { @orders.put(key, order) }
}

// The portal has taken the order, so its conversations may share one again.
pub fn State.mark_sent(edit self, key: OrderKey, due: Moment) {
  order = @open_order(key)
  for name in order.conversations() { @ordered_alone.remove((name, order.language)) }
  @edit_order(key, it => it.mark_sent(due))
}

// `outdated` counts the accepted translations whose source no line has any more. `undecided` has
// the items whose deliveries can't be judged until a file is mended.
pub data Receipt {
  accepted: Int = 0,
  outdated: Int = 0,
  conversations_to_publish: Set<Text> = Set(),
  rejections: List<Rejection> = [],
  undecided: Set<Int> = Set(),
}

// Each new translation was delivered for an item with that very source, in the order's language.
spec fn adds_only_deliveries(
  before: State,
  after: State,
  order: Order,
  deliveries: [Delivery],
) -> Bool {
  every key: memory.Key {
    if after.memory.row(key) is some(entry) {
      every it in entry.translations {
        (before.memory.row(key) is some(had) and had.translations.has(it))
          or (it.language == order.language and any item in order.open_items {
            item.line.source == entry.source and any delivery in deliveries {
              delivery.item == item.number and delivery.text == it.text
            }
          })
      }
    }
  }
}

// A translation is kept under the source that was ordered, even if the line has changed since. It
// has been paid for, and the line may be edited back.
pub fn State.receive(edit self, key: OrderKey, deliveries: [Delivery]) -> Receipt {
  claim keeps_work(old self, self)
  claim (old @orders).row(key) is some(open)
    and adds_only_deliveries(old self, self, open, deliveries)

  order = @open_order(key)
  arrivals = order.new_deliveries(deliveries)
  sources = arrivals.map(((item, _)) => copy item.line.source)
  (current, hidden) = (@limits_of(sources), @hidden_limits_of(sources))
  var receipt = Receipt {}, finished = Set<Int>()
  for (item, delivery) in arrivals {
    invariant keeps_work(old self, self)
    invariant adds_only_deliveries(old self, self, order, deliveries)

    source = item.line.source
    max_length = limits.for_delivery(@last_limits(item), current[source])
    line = Line { ..item.line, max_length }

    // The delivery stays new, so it's checked again in each round until the file is mended.
    if @is_verdict_in_doubt(
      item,
      line,
      order.language,
      delivery.text,
      current[source],
      hidden[source],
    ) {
      receipt.undecided.add(item.number)
      continue
    }

    faults = @edit_entry(line.source, entry => entry.receive(line, order.language, delivery.text))
    if not faults.is_empty() {
      reasons = faults.map(fault => fault.reason())
      receipt.rejections.push(Rejection { item: item.number, attempt: delivery.attempt, reasons })
      continue
    }

    finished.add(item.number)
    @forget_lost_lines(source)
    users = @conversations.all_with_key(it => it.source, memory.key(line.source)).keys()
    if users.is_empty() { receipt.outdated += 1 }
    receipt.conversations_to_publish.extend(users)
  }

  @edit_order(key, it => it.open_items.retain(item => not finished.has(item.number)))
  for name in order.conversations().union(receipt.conversations_to_publish) {
    @start_afresh_if_done(name, order.language)
  }

  Receipt { ..receipt, accepted: finished.size }
}

// Gives up on an order's open items, other than `kept`, so that the next batch can order them.
pub fn State.release(edit self, key: OrderKey, kept: Set<Int>) {
  claim keeps_work(old self, self)
  claim (old @orders).row(key) is some(open) and every item in open.open_items {
    kept.has(item.number) or not @filed_under(item.line.source).is_on_order(open.language)
  }

  order = @open_order(key)
  for at, item in order.open_items {
    invariant every done in order.open_items[..at] {
      kept.has(done.number) or not @filed_under(done.line.source).is_on_order(order.language)
    }

    if kept.has(item.number) { continue }
    @edit_entry(item.line.source, entry => entry.end_order(order.language))
    @forget_lost_lines(item.line.source)
    @pass_over(order.translator, item.conversation, order.language)
  }

  @edit_order(key, it => it.open_items.retain(item => kept.has(item.number)))
  for name in order.conversations() { @start_afresh_if_done(name, order.language) }
}

// The portal doesn't say which conversation it refused an order for, so each is next tried alone.
pub fn State.release_refused(edit self, key: OrderKey) {
  claim keeps_work(old self, self)

  order = @open_order(key)
  for name in order.conversations() { @ordered_alone.put((name, order.language), ()) }
  @release(key, Set())
}

fn State.pass_over(edit self, translator: Str, name: Str, language: Str) {
  var translators = @passed_over_for(name, language)
  translators.push_unique(translator)
  @passed_over.put((name, language), translators)
}
