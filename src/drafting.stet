// Works out the orders that the saved state calls for.
import json
import ./backlog
import ./batching { Desk, Job }
import ./dialogue { Line }
import ./hints { Finder }
import ./limits
import ./orders { Item, Order }
import ./portal { OrderDocument, Script, ScriptLine }
import ./roster { Roster, Translator }
import ./state { State }

// More than this makes several orders. A whole game in one would be too large to save or send.
const conversations_per_order = 50

pub data Batch { orders: List<Order>, too_large: List<Job> }

// Drafts orders for the conversations that haven't changed since `quiet_since`.
pub fn draft_batch(saved: State, team: Roster, quiet_since: Moment, turnaround: Duration) -> Batch {
  open_orders = saved.orders.all().values()
  desks = team.translators.map(translator => backlog.desk_of(open_orders, translator))
  plan = batching.plan(backlog.settled_jobs(saved, team.languages(), quiet_since), desks)

  var drafted = List<Order>()
  for desk, translator in team.translators {
    for language in team.languages() {
      jobs = plan.assignments.filter_map(it => {
        if it.desk == desk and it.job.language == language { copy it.job } else { none }
      })

      if jobs.is_empty() { continue }

      finder = hint_finder(saved, language)
      for portion in jobs.chunks(conversations_per_order) {
        drafted.push(draft_order(saved, finder, translator.name, language, portion, turnaround))
      }
    }
  }

  Batch { orders: drafted, too_large: plan.too_large }
}

fn draft_order(
  saved: State,
  finder: Finder,
  translator: Str,
  language: Str,
  jobs: [Job],
  turnaround: Duration,
) -> Order {
  var items = List<Item>(), scripts = List<Script>()
  for job in jobs { scripts.push(draft_script(saved, finder, job, edit items)) }

  document = OrderDocument {
    language,
    words: jobs.sum(job => job.words()),
    turnaround_seconds: turnaround,
    conversations: scripts,
  }

  Order { translator, language, open_items: items, stage: :unsent(json.encode(document)) }
}

fn hint_finder(saved: State, language: Str) -> Finder {
  var finder = Finder.new()
  for row in saved.memory.all() {
    entry = row.value()
    latest = entry.translations.last_where(it => it.language == language) else continue
    finder.add(entry.source, latest.text)
  }

  finder
}

// Lays out the job's whole conversation, and adds an item for each line that's ordered.
fn draft_script(saved: State, finder: Finder, job: Job, edit items: List<Item>) -> Script {
  conversation = saved.conversations.get(job.conversation) else panic("a job has a conversation")
  ordered_ids = Set.of(job.lines.map(line => copy line.id))
  var lines = List<ScriptLine>()
  for line in conversation.lines {
    var shown = ScriptLine { id: line.id, source: line.source, max_length: line.max_length }
    if ordered_ids.has(line.id) {
      number = items.size + 1
      sharing = saved.limits_of(line.source)
      ordered = Line { ..line, max_length: limits.tightest(sharing) }
      (shown.item, shown.max_length) = (number, ordered.max_length)
      shown.hints = finder.hints_for(line.source)
      items.push(Item { number, conversation: job.conversation, line: ordered, limits: sharing })
    } else {
      shown.translation = saved.entry(line.source).reusable(line, job.language)
    }

    lines.push(shown)
  }

  Script { name: job.conversation, lines }
}
