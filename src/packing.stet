// Turns a plan's assignments into orders, without adding, losing or splitting any.
import ./batching { Assignment, Job }
import ./dialogue { Line, Source }
import ./documents
import ./hints { Finder }
import ./limits { Limits }
import ./orders { Item, Order }
import ./roster { Roster }
import ./state { State }

// More than this makes several orders. A whole game in one would be too large to save or send.
const conversations_per_order = 50

// Each of the job's lines is one of these items.
spec fn has_lines(items: [Item], job: Job) -> Bool {
  every line in job.lines {
    any item in items { item.stands_for(job.conversation, line) }
  }
}

pub spec fn has_job(order: Order, job: Job) -> Bool {
  order.language == job.language and has_lines(order.open_items, job)
}

pub spec fn is_from(item: Item, job: Job) -> Bool {
  any line in job.lines { item.stands_for(job.conversation, line) }
}

// The order is made of whole assignments, and nothing else.
pub spec fn is_made_of(order: Order, assignments: [Assignment]) -> Bool {
  (any it in assignments { has_job(order, it.job) }) and every item in order.open_items {
    any it in assignments { is_from(item, it.job) and has_job(order, it.job) }
  }
}

// Each desk is the translator at that position in the team.
pub fn pack(
  saved: State,
  assignments: [Assignment],
  team: Roster,
  languages: [Text],
  turnaround: Duration,
) -> List<Order> {
  proved require every it in assignments {
    it.desk < team.translators.size
      and it.words == it.job.word_count()
      and languages.has(it.job.language)
  }

  claim every order in result {
    is_made_of(order, assignments) and saved.is_kept_apart(order)
  }

  claim every order in result {
    any it in assignments {
      order.translator == team.translators[it.desk].name and order.language == it.job.language
    }
  }

  claim every it in assignments {
    any order in result {
      order.translator == team.translators[it.desk].name and has_job(order, it.job)
    }
  }

  claim every desk, translator in team.translators {
    orders.words_with(result, translator.name) == batching.words_given(assignments, desk)
  }

  queue = line_up(saved, assignments, languages)
  var drafted = List<Order>(), finders = Map<Text, Finder>(), start = 0
  while start < queue.size {
    invariant every order in drafted {
      is_made_of(order, assignments) and saved.is_kept_apart(order)
    }

    invariant every it in queue[..start] {
      any order in drafted {
        order.translator == team.translators[it.desk].name and has_job(order, it.job)
      }
    }

    invariant every desk, translator in team.translators {
      orders.words_with(drafted, translator.name) == batching.words_given(queue[..start], desk)
    }

    end = end_of_order(saved, queue, start)
    first = queue[start]
    language = first.job.language
    finder = finders.get_or_insert_by(language, () => documents.hint_finder(saved, language))
    translator = team.translators[first.desk].name
    portion = queue[start..end]
    prove every it in portion {
      it.desk == first.desk and assignments.has(it) and it.words == it.job.word_count()
    }

    order = draft_order(saved, finder, translator, language, portion, turnaround)
    prove is_made_of(order, assignments)
    prove every desk in 0..team.translators.size {
      batching.words_given(portion, desk) == if desk == first.desk { order.word_count() } else { 0 }
    }

    drafted.push(order)
    start = end
  }

  drafted
}

// Puts those that may share an order next to each other, still in their turns.
fn line_up(saved: State, assignments: [Assignment], languages: [Text]) -> List<Assignment> {
  claim is_permutation(result, assignments)
  claim every desk: Int {
    batching.words_given(result, desk) == batching.words_given(assignments, desk)
  }

  assignments.sorted_by(it => {
    language = languages.find(it.job.language) else panic("every job's language is listed")
    (it.desk, language, not is_alone(saved, it.job))
  })
}

fn is_alone(saved: State, job: Job) -> Bool {
  saved.is_ordered_alone(job.conversation, job.language)
}

fn may_share_an_order(saved: State, one: Assignment, other: Assignment) -> Bool {
  one.desk == other.desk
    and one.job.language == other.job.language
    and not is_alone(saved, one.job)
    and not is_alone(saved, other.job)
}

// An order takes the assignment at `start`, and as many of the next as may share it.
fn end_of_order(saved: State, queue: [Assignment], start: Size) -> Size {
  proved require start < queue.size
  claim start < result <= queue.size
  claim result == start + 1
    or every it in queue[start..result] { may_share_an_order(saved, queue[start], it) }

  limit = min(start + conversations_per_order, queue.size)
  for at in start + 1..limit {
    if not may_share_an_order(saved, queue[start], queue[at]) { return at }
  }

  limit
}

fn draft_order(
  saved: State,
  finder: Finder,
  translator: Str,
  language: Str,
  assignments: [Assignment],
  turnaround: Duration,
) -> Order {
  proved require not assignments.is_empty() and every it in assignments {
    it.job.language == language and (assignments.size == 1 or not is_alone(saved, it.job))
  }

  claim result.translator == translator and result.language == language
  claim is_made_of(result, assignments) and saved.is_kept_apart(result)
  claim every it in assignments { has_job(result, it.job) }
  claim result.word_count() == assignments.sum(it => it.job.word_count())

  items = draft_items(saved, assignments)
  document = documents.render(saved, finder, language, assignments, items, turnaround)
  Order {
    translator,
    language,
    open_items: items,
    stage: :unsent(document),
    review_edition: saved.review_edition(language),
  }
}

// Returns an item for each line.
fn draft_items(saved: State, assignments: [Assignment]) -> List<Item> {
  claim every it in assignments { has_lines(result, it.job) }
  claim every item in result {
    any it in assignments { is_from(item, it.job) }
  }

  claim result.sum(item => item.line.source.word_count())
    == assignments.sum(it => it.job.word_count())

  // A delivery names only its item's number, so no two may have the same one.
  claim every at, item in result { item.number == at + 1 }

  sources = assignments.flat_map(it => it.job.lines.map(line => copy line.source))
  sharing = saved.current_limits_of(sources)
  var items = List<Item>()
  for it in assignments { add_items(it.job, sharing, edit items) }

  items
}

fn add_items(job: Job, sharing: Map<Source, Limits>, edit items: List<Item>) {
  claim items.size == old items.size + job.lines.size and (old items).is_prefix_of(items)
  claim every at, line in job.lines {
    items[old items.size + at].stands_for(job.conversation, line)
  }

  claim every at in old items.size..items.size {
    items[at].number == at + 1 and is_from(items[at], job)
  }

  claim items.sum(item => item.line.source.word_count())
    == (old items).sum(item => item.line.source.word_count()) + job.word_count()

  for line in job.lines {
    items.push(Item {
      number: items.size + 1,
      conversation: job.conversation,
      line: Line { ..line, max_length: limits.tightest(sharing[line.source]) },
      limits: sharing[line.source],
    })
  }
}
