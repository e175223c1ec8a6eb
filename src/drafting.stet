// Works out the orders that the saved state calls for. There's no queue of edits to keep in step:
// what's needed is whatever the settled lines lack.
import json
import ./batching { Desk, Job }
import ./dialogue { Line }
import ./hints { Finder }
import ./limits
import ./orders { Item, Order }
import ./portal { OrderDocument, Script, ScriptLine }
import ./roster { Roster, Translator }
import ./state { State }

// More than this makes several orders. A whole game in one would be too large to save or send.
const conversations_per_order = 50

pub data Batch { orders: List<Order>, too_large: List<Job> }

// Drafts orders for the conversations that haven't changed since `quiet_since`.
pub fn draft_batch(saved: State, team: Roster, quiet_since: Moment, turnaround: Duration) -> Batch {
  desks = team.translators.map(translator => desk_of(saved, translator))
  plan = batching.plan(settled_jobs(saved, team.languages(), quiet_since), desks)

  var drafted = List<Order>()
  for desk, translator in team.translators {
    for language in team.languages() {
      jobs = plan.assignments.filter_map(it => {
        if it.desk == desk and it.job.language == language { copy it.job } else { none }
      })

      if jobs.is_empty() { continue }

      finder = hint_finder(saved, language)
      for portion in jobs.chunks(conversations_per_order) {
        drafted.push(draft_order(saved, finder, translator.name, language, portion, turnaround))
      }
    }
  }

  Batch { orders: drafted, too_large: plan.too_large }
}

fn desk_of(saved: State, translator: Translator) -> Desk {
  var open_words = 0, working_on = Set<(Text, Text)>()
  for order in saved.orders.all().under(translator.name).values() {
    open_words += order.open_words()
    for item in order.open_items { working_on.add((item.conversation, order.language)) }
  }

  // A capacity may have been lowered to less than what's already on order.
  Desk { translator, room: max(translator.capacity - open_words, 0), working_on }
}

// The conversation that has waited longest comes first.
fn settled_jobs(saved: State, languages: [Text], quiet_since: Moment) -> List<Job> {
  var settled = saved.conversations.all().to_list()
  settled.retain(((_, conversation)) => conversation.has_settled(quiet_since))
  settled.sort_by(((_, conversation)) => conversation.changed_at)

  var jobs = List<Job>()
  for (name, conversation) in settled {
    known = saved.with_entries(conversation.lines)
    for language in languages {
      lines = known.filter_map(((line, entry)) => {
        if entry.needs_order(line, language) { copy line } else { none }
      })

      if not lines.is_empty() { jobs.push(Job { conversation: name, language, lines }) }
    }
  }

  jobs
}

fn draft_order(
  saved: State,
  finder: Finder,
  translator: Str,
  language: Str,
  jobs: [Job],
  turnaround: Duration,
) -> Order {
  var items = List<Item>(), scripts = List<Script>()
  for job in jobs { scripts.push(draft_script(saved, finder, job, edit items)) }

  document = OrderDocument {
    language,
    words: jobs.sum(job => job.words()),
    turnaround_seconds: turnaround,
    conversations: scripts,
  }

  Order { translator, language, open_items: items, stage: :unsent(json.encode(document)) }
}

fn hint_finder(saved: State, language: Str) -> Finder {
  var finder = Finder.new()
  for row in saved.memory.all() {
    entry = row.value()
    latest = entry.translations.last_where(it => it.language == language) else continue
    finder.add(entry.source, latest.text)
  }

  finder
}

// Lays out the job's whole conversation, and adds an item for each line that's ordered.
fn draft_script(saved: State, finder: Finder, job: Job, edit items: List<Item>) -> Script {
  conversation = saved.conversations.get(job.conversation) else panic("a job has a conversation")
  ordered_ids = Set.of(job.lines.map(line => copy line.id))
  var lines = List<ScriptLine>()
  for line in conversation.lines {
    var shown = ScriptLine { id: line.id, source: line.source, max_length: line.max_length }
    if ordered_ids.has(line.id) {
      number = items.size + 1
      sharing = saved.limits_of(line.source)
      ordered = Line { ..line, max_length: limits.tightest(sharing) }
      (shown.item, shown.max_length) = (number, ordered.max_length)
      shown.hints = finder.hints_for(line.source)
      items.push(Item { number, conversation: job.conversation, line: ordered, limits: sharing })
    } else {
      shown.translation = saved.entry(line.source).reusable(line, job.language)
    }

    lines.push(shown)
  }

  Script { name: job.conversation, lines }
}
