// Turns a plan's assignments into orders, without adding, losing or splitting any.
import ./batching { Assignment, Job }
import ./dialogue { Line, Source }
import ./documents
import ./hints { Finder }
import ./limits { Limits }
import ./orders { Item, Order }
import ./roster { Roster }
import ./state { State }

// More than this makes several orders. A whole game in one would be too large to save or send.
const conversations_per_order = 50

// Each of the job's lines is one of these items.
spec fn has_lines(items: [Item], job: Job) -> Bool {
  every line in job.lines {
    any item in items { item.stands_for(job.conversation, line) }
  }
}

pub spec fn has_job(order: Order, job: Job) -> Bool {
  order.language == job.language and has_lines(order.open_items, job)
}

pub spec fn is_from(item: Item, job: Job) -> Bool {
  any line in job.lines { item.stands_for(job.conversation, line) }
}

// The order is made of whole assignments, and nothing else.
pub spec fn is_made_of(order: Order, assignments: [Assignment]) -> Bool {
  (any it in assignments { has_job(order, it.job) }) and every item in order.open_items {
    any it in assignments { is_from(item, it.job) and has_job(order, it.job) }
  }
}

// Each desk is the translator at that position in the team.
pub fn pack(
  saved: State,
  assignments: [Assignment],
  team: Roster,
  languages: [Text],
  turnaround: Duration,
) -> List<Order> {
  proved require roster.has_no_repeats(languages)
  proved require every it in assignments {
    it.desk < team.translators.size
      and it.words == it.job.word_count()
      and languages.has(it.job.language)
  }

  claim every order in result {
    is_made_of(order, assignments) and saved.is_kept_apart(order)
  }

  claim every order in result {
    any it in assignments {
      order.translator == team.translators[it.desk].name and order.language == it.job.language
    }
  }

  claim every it in assignments {
    any order in result {
      order.translator == team.translators[it.desk].name and has_job(order, it.job)
    }
  }

  claim every desk, translator in team.translators {
    orders.words_with(result, translator.name) == batching.words_given(assignments, desk)
  }

  var drafted = List<Order>()
  for desk, translator in team.translators {
    invariant every it in assignments {
      it.desk >= desk or any order in drafted {
        order.translator == team.translators[it.desk].name and has_job(order, it.job)
      }
    }

    invariant every at, other in team.translators {
      orders.words_with(drafted, other.name)
        == if at < desk { batching.words_given(assignments, at) } else { 0 }
    }

    theirs = assignments.filter(it => it.desk == desk)
    prove theirs.sum(it => it.job.word_count()) == batching.words_given(assignments, desk)
    more = orders_for(saved, translator.name, theirs, languages, turnaround)
    prove every order in more { is_made_of(order, assignments) }

    drafted += more
  }

  drafted
}

// Returns one translator's orders.
fn orders_for(
  saved: State,
  translator: Str,
  assignments: [Assignment],
  languages: [Text],
  turnaround: Duration,
) -> List<Order> {
  proved require roster.has_no_repeats(languages)
  proved require every it in assignments { languages.has(it.job.language) }
  claim every order in result {
    order.translator == translator and is_made_of(order, assignments) and saved.is_kept_apart(order)
  }

  claim every it in assignments {
    any order in result { has_job(order, it.job) }
  }

  claim result.sum(order => order.word_count()) == assignments.sum(it => it.job.word_count())

  var drafted = List<Order>()
  for at, language in languages {
    invariant every it in assignments {
      if languages[..at].has(it.job.language) {
        any order in drafted { has_job(order, it.job) }
      }
    }

    invariant drafted.sum(order => order.word_count())
      == assignments.sum(it => if languages[..at].has(it.job.language) {
        it.job.word_count()
      } else {
        0
      })

    these = assignments.filter(it => it.job.language == language)
    drafted += orders_in(saved, translator, language, these, turnaround)
  }

  drafted
}

// Returns one translator's orders in one language.
fn orders_in(
  saved: State,
  translator: Str,
  language: Str,
  assignments: [Assignment],
  turnaround: Duration,
) -> List<Order> {
  proved require every it in assignments { it.job.language == language }
  claim every order in result {
    order.translator == translator and is_made_of(order, assignments) and saved.is_kept_apart(order)
  }

  claim every it in assignments {
    any order in result { has_job(order, it.job) }
  }

  claim result.sum(order => order.word_count()) == assignments.sum(it => it.job.word_count())

  if assignments.is_empty() { return [] }

  finder = documents.hint_finder(saved, language)
  alone = assignments.filter(it => saved.is_ordered_alone(it.job.conversation, language))
  others = assignments.filter(it => not saved.is_ordered_alone(it.job.conversation, language))
  orders_of(saved, finder, translator, language, alone, 1, turnaround)
    + orders_of(saved, finder, translator, language, others, conversations_per_order, turnaround)
}

// The same, with that many conversations in each order but the last.
fn orders_of(
  saved: State,
  finder: Finder,
  translator: Str,
  language: Str,
  assignments: [Assignment],
  per_order: Size,
  turnaround: Duration,
) -> List<Order> {
  proved require per_order >= 1 and every it in assignments {
    it.job.language == language
      and (per_order == 1 or not saved.is_ordered_alone(it.job.conversation, language))
  }

  claim every order in result {
    order.translator == translator and is_made_of(order, assignments) and saved.is_kept_apart(order)
  }

  claim every it in assignments {
    any order in result { has_job(order, it.job) }
  }

  claim result.sum(order => order.word_count()) == assignments.sum(it => it.job.word_count())

  var drafted = List<Order>(), start = 0
  while start < assignments.size {
    invariant drafted.sum(order => order.word_count())
      == assignments[..start].sum(it => it.job.word_count())

    end = min(start + per_order, assignments.size)
    portion = assignments[start..end]
    items = draft_items(saved, portion)
    document = documents.render(saved, finder, language, portion, items, turnaround)
    order = Order {
      translator,
      language,
      open_items: items,
      stage: :unsent(document),
      review_edition: saved.review_edition(language),
    }

    drafted.push(order)
    start = end
  }

  drafted
}

// Returns an item for each line.
fn draft_items(saved: State, assignments: [Assignment]) -> List<Item> {
  claim every it in assignments { has_lines(result, it.job) }
  claim every item in result {
    any it in assignments { is_from(item, it.job) }
  }

  claim result.sum(item => item.line.source.word_count())
    == assignments.sum(it => it.job.word_count())

  // A delivery names only its item's number, so no two may have the same one.
  claim every at, item in result { item.number == at + 1 }

  sharing =
    saved.current_limits_of(assignments.flat_map(it => it.job.lines.map(line => copy line.source)))
  var items = List<Item>()
  for it in assignments { add_items(it.job, sharing, edit items) }

  items
}

fn add_items(job: Job, sharing: Map<Source, Limits>, edit items: List<Item>) {
  claim items.size == old items.size + job.lines.size and (old items).is_prefix_of(items)
  claim every at, line in job.lines {
    items[old items.size + at].stands_for(job.conversation, line)
  }

  claim every at in old items.size..items.size {
    items[at].number == at + 1 and is_from(items[at], job)
  }

  claim items.sum(item => item.line.source.word_count())
    == (old items).sum(item => item.line.source.word_count()) + job.word_count()

  for line in job.lines {
    items.push(Item {
      number: items.size + 1,
      conversation: job.conversation,
      line: Line { ..line, max_length: limits.tightest(sharing[line.source]) },
      limits: sharing[line.source],
    })
  }
}
