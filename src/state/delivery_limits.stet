// Finding the length limits that a delivery has to fit. One translation serves every line with its
// source, and those lines can be edited while it's on order. So the limits come from four places:
// - `Conversation.lines` has the lines that have the source now. Their *current* limits all count.
// - `Item.limits` has the lines that had it when it was ordered. One that has lost it since still
//   counts, as it may be edited back.
// - `State.lost_lines` has the *last* limit that such a line had with the source, which takes the
//   place of the ordered one. It's kept apart from the item so that an edit rewrites no order.
// - `Conversation.hidden_lines` has what an unreadable file last had. Such a file has no lines, so
//   they count as lost. Their *hidden* limits decide no verdict, but can put one off until the file
//   is mended.
part of state

// `found` has just the lines that have this source, each with its limit.
spec fn State.are_limits_of(self, source: Source, found: Limits) -> Bool {
  (every (name, id), limit in found {
    @conversations.row(name) is some(it) and it.lines.has(Line { id, source, max_length: limit })
  })
    and every name: Text {
      if @conversations.row(name) is some(it) {
        every line in it.lines { line.source != source or found.has((name, line.id)) }
      }
    }
}

// This takes all of an order's sources at once, so that it reads each conversation only once.
pub fn State.current_limits_of(self, sources: [Source]) -> Map<Source, Limits> {
  claim every source in sources {
    result.get(source) is some(found) and @are_limits_of(source, found)
  }

  var found = Map.of(sources, source => (copy source, Limits()))
  names = @conversations_with(sources)
  for at, name in names {
    invariant every source in sources { found.has(source) }
    invariant every source, sharing in found {
      every (done, id), limit in sharing {
        @conversations.row(done) is some(it)
          and it.lines.has(Line { id, source, max_length: limit })
      }
    }

    invariant every done in names[..at] {
      @conversations.row(done) is some(it) and limits.are_gathered(done, it.lines, found)
    }

    limits.gather(name, @indexed_conversation(name).lines, edit found)
  }

  found
}

fn State.remember_lost_lines(edit self, name: Str, before: [Line], after: [Line]) {
  kept = Set.of(after.map(line => (copy line.id, copy line.source)))
  lost = before.filter(line => not kept.has((line.id, line.source)))
  for source, lines in lost.group_by(line => copy line.source) {
    if not @is_on_any_order(source) { continue }
    key = (memory.key(source), name)
    var last_seen = @lost_lines.get(key) else Limits()
    for line in lines { last_seen[(name, line.id)] = line.max_length }
    @lost_lines.put(key, last_seen)
  }
}

fn State.forget_lost_lines(edit self, source: Source) {
  if not @is_on_any_order(source) { _ = @lost_lines.remove_range(:under(memory.key(source))) }
}

fn State.is_on_any_order(self, source: Source) -> Bool {
  @memory.read(memory.key(source), entry => entry.is_on_any_order()) == true
}

// Returns the lines that had the item's source when it was ordered. One that doesn't have it now is
// here with the last limit that it had with it.
fn State.last_limits(self, item: Item) -> Limits {
  var found = item.ordered_limits()
  for row in @lost_lines.all().under(memory.key(item.line.source)) {
    for line, limit in row.value() {
      if found.has(line) { found[line] = limit }
    }
  }

  found
}

// Returns the limits of the lines that unreadable files had when they were last read.
fn State.hidden_limits_of(self, sources: [Source]) -> Map<Source, Limits> {
  var names = Set<Text>()
  for source in sources {
    names.extend(@conversations.all_with_key(it => it.hidden_source, memory.key(source)).keys())
  }

  var found = Map.of(sources, source => (copy source, Limits()))
  for name in names {
    limits.gather(name, @indexed_conversation(name).hidden_lines, edit found)
  }

  found
}

// Returns whether the verdict depends on a file that can't be read.
fn State.is_verdict_in_doubt(
  self,
  item: Item,
  line: Line,
  language: Str,
  translation: Str,
  current: Limits,
  hidden: Limits,
) -> Bool {
  faults = @entry(line.source).faults(line, language, translation)
  if faults.is_empty() {
    // If it's unfit for a hidden line, its source would be ordered again once the file is mended.
    hidden_line = Line { ..line, max_length: limits.tightest(hidden) }
    return not checks.faults(hidden_line, translation).is_empty()
  }

  faults.any(it => it is :too_long(_, limit) and @is_limit_in_doubt(item, current, limit))
}

// A file that can't be read may have had its limit lifted, as well as a typo put in.
fn State.is_limit_in_doubt(self, item: Item, current: Limits, limit: Int) -> Bool {
  is_current = current.any((_, it) => it == limit)
  not is_current and @last_limits(item).any(((name, _), ordered) => {
    ordered == limit and @conversations.read(name, it => it.is_unreadable) == true
  })
}
