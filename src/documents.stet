// What a translator is shown of an order.
import json
import ./batching { Assignment, Job }
import ./hints { Finder }
import ./orders { Item }
import ./portal { OrderDocument, Script, ScriptLine }
import ./state { State }

pub fn hint_finder(saved: State, language: Str) -> Finder {
  var finder = Finder.new()
  for row in saved.memory.all() {
    entry = row.value()
    if entry.hint(language) is some(text) { finder.add(entry.source, text) }
  }

  finder
}

pub fn render(
  saved: State,
  finder: Finder,
  language: Str,
  assignments: [Assignment],
  items: [Item],
  turnaround: Duration,
) -> Text {
  json.encode(OrderDocument {
    language,
    words: assignments.sum(it => it.words),
    turnaround_seconds: turnaround,
    conversations: assignments.map(it => draft_script(saved, finder, it.job, items)),
  })
}

// Lays out the job's whole conversation, and marks the lines that are among `items`.
fn draft_script(saved: State, finder: Finder, job: Job, items: [Item]) -> Script {
  conversation = saved.conversations.get(job.conversation) else panic("a job has a conversation")
  ordered = Map.of(
    items.filter(item => item.conversation == job.conversation),
    item => (copy item.line.id, copy item),
  )
  lines = conversation.lines.map(line => {
    entry = saved.entry(line.source)
    var shown = ScriptLine { id: line.id, source: line.source, max_length: line.max_length }
    if ordered.get(line.id) is some(item) {
      (shown.item, shown.max_length) = (item.number, item.line.max_length)
      shown.hints = finder.hints_for(line.source)
      marks = entry.reviews.marks_in(job.language)
      if not marks.is_empty() { shown.revise = marks }
    } else {
      shown.translation = entry.reusable(line, job.language)
    }

    shown
  })

  Script { name: job.conversation, lines }
}
