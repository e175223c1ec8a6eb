// Works out the orders that the saved state calls for.
part proofs/drafting

import ./backlog
import ./batching { Assignment, Desk, Job }
import ./dialogue { Line }
import ./memory
import ./orders { Item, Order }
import ./packing { has_job }
import ./roster { Roster }
import ./state { State }

pub data Batch { orders: List<Order>, too_large: List<Job> }

// The item is a line of a settled conversation, and that line needs an order.
spec fn is_due(saved: State, item: Item, language: Str, quiet_since: Moment) -> Bool {
  entry = saved.filed_under(item.line.source)
  not entry.is_on_order(language)
    and saved.conversations.row(item.conversation) is some(conversation)
    and conversation.changed_at <= quiet_since
    and any line in conversation.lines {
      item.stands_for(item.conversation, line) and not entry.covers(line, language)
    }
}

// The order has all that the conversation needs, but for what's ordered with other conversations.
spec fn is_together(saved: State, name: Str, order: Order, batch: [Order]) -> Bool {
  saved.conversations.row(name) is some(conversation) and every line in conversation.lines {
    not saved.needs_order(line, order.language)
      or (any item in order.open_items {
        item.conversation == name and item.line.source == line.source
      })
      or is_ordered_elsewhere(batch, name, order.language, line)
  }
}

spec fn is_ordered_elsewhere(batch: [Order], name: Str, language: Str, line: Line) -> Bool {
  any order in batch {
    order.language == language and any item in order.open_items {
      item.conversation != name and item.line.source == line.source
    }
  }
}

// Drafts orders for the conversations that haven't changed since `quiet_since`.
pub fn draft_batch(saved: State, team: Roster, quiet_since: Moment, turnaround: Duration) -> Batch {
  claim every order in result.orders {
    every item in order.open_items {
      if memory.key(item.line.source) returns _ { is_due(saved, item, order.language, quiet_since) }
    }
  }

  claim every order in result.orders {
    every item in order.open_items { is_together(saved, item.conversation, order, result.orders) }
  }

  claim every order in result.orders {
    any translator in team.translators {
      translator.name == order.translator
        and any it in translator.languages { it == order.language }
    }
  }

  // Whoever is given words ends up within their capacity.
  claim every translator in team.translators {
    given = orders.words_with(result.orders, translator.name)
    given <= 0
      or given + orders.words_with(saved.orders.entries().map(row => row.1), translator.name)
        <= translator.capacity
  }

  open_orders = saved.orders.all().values()
  desks = team.translators.map(translator => backlog.desk_of(open_orders, translator))
  languages = team.languages()
  jobs = backlog.settled_jobs(saved, languages, quiet_since)
  plan = batching.plan(jobs, desks)
  drafted = packing.pack(saved, plan.assignments, team, languages, turnaround)
  prove every at, translator in team.translators {
    orders.words_with(drafted, translator.name) <= desks[at].room
  }

  prove every order in drafted {
    every it in plan.assignments {
      if has_job(order, it.job) { is_together(saved, it.job.conversation, order, drafted) }
    }
  } by {
    whole_jobs_are_together(saved, jobs, desks, plan.assignments, drafted, order, it, quiet_since)
  }

  proof items_are_due(saved, jobs, desks, plan.assignments, drafted, quiet_since)
  Batch { orders: drafted, too_large: plan.too_large }
}
