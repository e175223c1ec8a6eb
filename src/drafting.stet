// Works out the orders that the saved state calls for.
part proofs/drafting

import ./backlog
import ./batching { Assignment, Desk, Job, Plan }
import ./dialogue { Line }
import ./memory
import ./orders { Item, Order }
import ./packing { has_job }
import ./roster { Roster }
import ./state { State }

pub data Batch { orders: List<Order>, too_large: List<Job>, tried_by_all: List<Job> }

// The item is a line of a settled conversation, and that line needs an order.
spec fn is_due(saved: State, item: Item, language: Str, quiet_since: Moment) -> Bool {
  entry = saved.filed_under(item.line.source)
  not entry.is_on_order(language)
    and saved.conversations.row(item.conversation) is some(conversation)
    and conversation.changed_at <= quiet_since
    and any line in conversation.lines {
      item.stands_for(item.conversation, line) and not entry.covers(line, language)
    }
}

// The order has all that the conversation needs, but for what's ordered with other conversations.
spec fn is_together(saved: State, name: Str, order: Order, batch: [Order]) -> Bool {
  saved.conversations.row(name) is some(conversation) and every line in conversation.lines {
    not saved.needs_order(line, order.language)
      or (any item in order.open_items {
        item.conversation == name and item.line.source == line.source
      })
      or is_ordered_elsewhere(batch, name, order.language, line)
  }
}

spec fn is_ordered_elsewhere(batch: [Order], name: Str, language: Str, line: Line) -> Bool {
  any order in batch {
    order.language == language and any item in order.open_items {
      item.conversation != name and item.line.source == line.source
    }
  }
}

// The words that a translator has on order, once the batch is placed.
spec fn workload(saved: State, batch: [Order], translator: Str) -> Int {
  orders.words_with(saved.orders.entries().map(row => row.1), translator)
    + orders.words_with(batch, translator)
}

spec fn has_busy_translator(saved: State, team: Roster, language: Str, batch: [Order]) -> Bool {
  any translator in team.translators {
    (any it in translator.languages { it == language })
      and workload(saved, batch, translator.name) > 0
  }
}

// All that the conversation needs is ordered, or else it's reported as too large.
spec fn is_provided_for(
  saved: State,
  name: Str,
  lines: [Line],
  language: Str,
  batch: [Order],
  too_large: [Job],
) -> Bool {
  (any job in too_large { job.conversation == name and job.language == language })
    or every line in lines {
      not saved.needs_order(line, language) or any order in batch {
        order.language == language
          and any item in order.open_items { item.line.source == line.source }
      }
    }
}

// Drafts orders for the conversations that haven't changed since `quiet_since`.
pub fn draft_batch(saved: State, team: Roster, quiet_since: Moment, turnaround: Duration) -> Batch {
  claim every order in result.orders {
    every item in order.open_items {
      if memory.key(item.line.source) returns _ { is_due(saved, item, order.language, quiet_since) }
    }
  }

  claim every order in result.orders {
    every item in order.open_items { is_together(saved, item.conversation, order, result.orders) }
  }

  claim every order in result.orders {
    any translator in team.translators {
      translator.name == order.translator
        and any it in translator.languages { it == order.language }
    }
  }

  claim every order in result.orders { saved.is_kept_apart(order) }

  // Whoever is given words ends up within their capacity.
  claim every translator in team.translators {
    orders.words_with(result.orders, translator.name) <= 0
      or workload(saved, result.orders, translator.name) <= translator.capacity
  }

  // Work is never left waiting while all who could do it are idle, unless its language is held.
  claim every name: Text {
    if saved.conversations.row(name) is some(conversation)
        and conversation.changed_at <= quiet_since {
      every language in team.languages() {
        is_provided_for(saved, name, conversation.lines, language, result.orders, result.too_large)
          or has_busy_translator(saved, team, language, result.orders)
          or saved.held_languages.has(language)
      }
    }
  }

  open_orders = saved.orders.all().values()
  desks = team.translators.map(translator => backlog.desk_of(open_orders, translator))
  languages = team.languages().filter(it => not saved.held_languages.has(it))
  plan = batching.plan(backlog.settled_jobs(saved, languages, quiet_since), desks)
  drafted = packing.pack(saved, plan.assignments, team, languages, turnaround)

  spec jobs = backlog.settled_jobs(saved, languages, quiet_since)
  prove every order in drafted {
    every it in plan.assignments {
      if has_job(order, it.job) { is_together(saved, it.job.conversation, order, drafted) }
    }
  } by {
    whole_jobs_are_together(saved, jobs, desks, plan.assignments, drafted, order, it, quiet_since)
  }

  prove every it in plan.waiting { has_busy_translator(saved, team, it.job.language, drafted) }

  prove every language in languages {
    every name: Text {
      if saved.conversations.row(name) is some(conversation)
          and conversation.changed_at <= quiet_since {
        is_provided_for(saved, name, conversation.lines, language, drafted, plan.too_large)
          or any it in plan.waiting { it.job.language == language }
      }
    }
  } by {
    if saved.conversations.row(name) is some(settled) {
      only_waiting_jobs_are_left(
        saved, jobs, desks, plan, drafted, name, settled.lines, languages, language,
      )
    }
  }

  proof items_are_due(saved, jobs, desks, plan.assignments, drafted, quiet_since)
  Batch { orders: drafted, too_large: plan.too_large, tried_by_all: plan.tried_by_all }
}
