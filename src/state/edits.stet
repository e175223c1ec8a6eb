// Recording the writers' edits, and finding the conversations that have a source.
part of state

// `found` is none for a file that can't be read. A conversation that isn't known has no lines.
pub fn State.has_recorded(self, name: Str, found: List<Line>?) -> Bool {
  claim if result { (@conversations.row(name)?.lines else []) == (found else []) }

  // Reading a file again isn't an edit, or no conversation would ever settle.
  claim if @conversations.row(name) is some(it) and not it.is_unreadable and found == it.lines {
    result
  }

  lines = found else []
  @conversations.read(name, it => it.lines == lines and it.is_unreadable == (found is none))
    else lines.is_empty()
}

pub fn State.record_edit(edit self, name: Str, found: List<Line>?, now: Moment) {
  // Every edit starts the wait for its conversation to settle again.
  claim @conversations.row(name) is some(it)
    and it.lines == (found else [])
    and it.changed_at == now

  // An order may list thousands of conversations, so an edit to one mustn't rewrite it.
  claim identical(@orders, old @orders)

  last_read = @last_read_lines(name)
  @remember_lost_lines(name, last_read, found else [])
  if found is some(lines) {
    @conversations.put(name, Conversation { lines, changed_at: now })
  } else {
    @conversations.put(name, Conversation {
      lines: [],
      changed_at: now,
      is_unreadable: true,
      hidden_lines: last_read,
    })
  }

  for (_, language) in @setbacks(:under(name)) { @start_afresh_if_done(name, language) }
}

fn State.last_read_lines(self, name: Str) -> List<Line> {
  @conversations.read(name, it => it.lines + it.hidden_lines) else []
}

pub fn State.forget(edit self, name: Str) { @conversations.remove(name) }

fn State.conversations_with(self, sources: [Source]) -> List<Text> {
  claim every name: Text {
    if @conversations.row(name) is some(it) {
      every line in it.lines { not sources.has(line.source) or result.has(name) }
    }
  }

  var names = Set<Text>()
  for at, source in sources {
    invariant every name: Text {
      if @conversations.row(name) is some(it) {
        every line in it.lines { not sources[..at].has(line.source) or names.has(name) }
      }
    }

    names.extend(@conversations.all_with_key(it => it.source, memory.key(source)).keys())
  }

  names.keys()
}

fn State.indexed_conversation(self, name: Str) -> Conversation {
  @conversations.get(name) else panic("an index names only conversations that are there")
}
