// What follows when an order is refused or canceled. Each of its conversations can then have two
// setbacks in that language:
// - Its translator is passed over for it, until a batch gives everyone another chance.
// - After a refusal, it's ordered alone, until the portal takes an order for it.
//
// A conversation starts afresh, with neither setback, once it has nothing on order or left to
// order.
part of state

// A conversation's name, and a language.
type SetbackKey = (Text, Text)

// Gives up on an order's open items, other than `kept`, so that the next batch can order them.
pub fn State.release(edit self, key: OrderKey, kept: Set<Int>) {
  claim keeps_work(old self, self)
  claim (old @orders).row(key) is some(open) and every item in open.open_items {
    kept.has(item.number) or not @filed_under(item.line.source).is_on_order(open.language)
  }

  order = @open_order(key)
  for at, item in order.open_items {
    invariant every done in order.open_items[..at] {
      kept.has(done.number) or not @filed_under(done.line.source).is_on_order(order.language)
    }

    if kept.has(item.number) { continue }
    @edit_entry(item.line.source, entry => entry.end_order(order.language))
    @forget_lost_lines(item.line.source)
    @pass_over(order.translator, item.conversation, order.language)
  }

  @edit_order(key, it => it.open_items.retain(item => kept.has(item.number)))
  for name in order.conversations() { @start_afresh_if_done(name, order.language) }
}

// The portal doesn't say which conversation it refused an order for, so each is next tried alone.
pub fn State.release_refused(edit self, key: OrderKey) {
  claim keeps_work(old self, self)

  order = @open_order(key)
  for name in order.conversations() { @ordered_alone.put((name, order.language), ()) }
  @release(key, Set())
}

fn State.pass_over(edit self, translator: Str, name: Str, language: Str) {
  var translators = @passed_over_for(name, language)
  translators.push_unique(translator)
  @passed_over.put((name, language), translators)
}

pub fn State.passed_over_for(self, name: Str, language: Str) -> List<Text> {
  @passed_over.get((name, language)) else []
}

fn State.may_have(self, translator: Str, name: Str, language: Str) -> Bool {
  not @passed_over_for(name, language).has(translator)
    or @working_on(name, language).has(translator)
}

// Someone may have been passed over since the jobs were drafted, and then the next batch decides.
pub fn State.give_another_chance(edit self, jobs: [Job]) {
  for Job { conversation, language, passed_over, .. } in jobs {
    if @passed_over_for(conversation, language) == passed_over {
      @passed_over.remove((conversation, language))
    }
  }
}

pub fn State.is_ordered_alone(self, name: Str, language: Str) -> Bool {
  @ordered_alone.has((name, language))
}

// If one of the order's conversations is to be ordered alone, it has no other.
pub spec fn State.is_kept_apart(self, order: Order) -> Bool {
  every item in order.open_items {
    if @is_ordered_alone(item.conversation, order.language) {
      every other in order.open_items { other.conversation == item.conversation }
    }
  }
}

// Returns the keys in that range that have either setback.
fn State.setbacks(self, range: store.Range<SetbackKey>) -> Set<SetbackKey> {
  Set.of(@passed_over.keys_in(range) + @ordered_alone.keys_in(range))
}

// A line that has no translation is on order or left to order, even while its file can't be read.
fn State.start_afresh_if_done(edit self, name: Str, language: Str) {
  is_done = (@passed_over.has((name, language)) or @is_ordered_alone(name, language))
    and @working_on(name, language).is_empty()
    and @last_read_lines(name).all(line => @entry(line.source).reusable(line, language) is not none)
  if not is_done { return }

  @passed_over.remove((name, language))
  @ordered_alone.remove((name, language))
}

// An earlier build may have had lines left to order that this one publishes as they are.
pub fn State.start_afresh_where_done(edit self) {
  for (name, language) in @setbacks(:all) { @start_afresh_if_done(name, language) }
}
