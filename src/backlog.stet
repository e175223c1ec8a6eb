// Reads the work that's due, and each translator's room for it, from the saved state. There's no
// queue of edits to keep in step: what's needed is whatever the settled lines lack.
import ./batching { Desk, Job }
import ./dialogue { Line }
import ./orders { Order }
import ./roster { Translator }
import ./state { Conversation, State }

pub fn desk_of(open_orders: [Order], translator: Translator) -> Desk {
  claim result.translator == translator
  claim result.room == max(translator.capacity - orders.words_with(open_orders, translator.name), 0)
  claim every work: (Text, Text) {
    result.working_on.has(work) == any order in open_orders {
      order.translator == translator.name and order.is_for(work.0, work.1)
    }
  }

  var open_words = 0, working_on = Set<(Text, Text)>()
  for at, order in open_orders {
    invariant every work: (Text, Text) {
      working_on.has(work) == any i in 0..at {
        open_orders[i].translator == translator.name and open_orders[i].is_for(work.0, work.1)
      }
    }

    if order.translator != translator.name { continue }
    open_words += order.open_words()
    working_on.extend(order.open_items.map(item => (copy item.conversation, copy order.language)))
  }

  // A capacity may have been lowered to less than what's already on order.
  Desk { translator, room: max(translator.capacity - open_words, 0), working_on }
}

// The job has all those of `lines` that need an order, and no others.
pub spec fn has_what_is_needed(saved: State, job: Job, lines: [Line]) -> Bool {
  (every line in job.lines { lines.has(line) })
    and every line in lines { job.lines.has(line) == saved.needs_order(line, job.language) }
}

// Returns a conversation's job in each language that it needs work in.
fn jobs_of(saved: State, name: Str, lines: [Line], languages: [Text]) -> List<Job> {
  claim every job in result {
    job.conversation == name
      and languages.has(job.language)
      and has_what_is_needed(saved, job, lines)
  }

  claim every language in languages {
    every line in lines {
      if saved.needs_order(line, language) {
        any job in result { job.language == language }
      }
    }
  }

  claim if roster.has_no_repeats(languages) { batching.are_distinct(result) }

  var jobs = List<Job>()
  known = saved.with_entries(lines)
  for at, language in languages {
    invariant every job in jobs {
      job.conversation == name
        and languages[..at].has(job.language)
        and has_what_is_needed(saved, job, lines)
    }

    needed = known.filter_map(((line, entry)) => {
      if entry.needs_order(line, language) { copy line } else { none }
    })

    prove every line in needed { lines.has(line) and saved.needs_order(line, language) }

    if not needed.is_empty() {
      passed_over = saved.passed_over_for(name, language)
      jobs.push(Job { conversation: name, language, lines: needed, passed_over })
    }
  }

  jobs
}

// The conversation that has waited longest comes first.
fn settled(saved: State, quiet_since: Moment) -> List<(Text, Conversation)> {
  claim every (name, conversation) in result {
    saved.conversations.row(name) == conversation and conversation.changed_at <= quiet_since
  }

  claim every name: Text {
    if saved.conversations.row(name) is some(conversation)
        and conversation.changed_at <= quiet_since {
      any it in result { it.0 == name }
    }
  }

  claim every i in 0..result.size {
    every j in 0..i {
      result[j].0 != result[i].0 and result[j].1.changed_at <= result[i].1.changed_at
    }
  }

  var found = saved.conversations.all().to_list()

  found.retain(((_, conversation)) => conversation.has_settled(quiet_since))

  found.sort_by(((_, conversation)) => conversation.changed_at)
  found
}

pub spec fn is_due(saved: State, job: Job, quiet_since: Moment) -> Bool {
  saved.conversations.row(job.conversation) is some(conversation)
    and conversation.changed_at <= quiet_since
    and has_what_is_needed(saved, job, conversation.lines)
}

// Returns the work of the conversations that haven't changed since `quiet_since`.
pub fn settled_jobs(saved: State, languages: [Text], quiet_since: Moment) -> List<Job> {
  claim every job in result {
    languages.has(job.language) and is_due(saved, job, quiet_since)
  }

  claim if roster.has_no_repeats(languages) { batching.are_distinct(result) }
  claim every name: Text {
    if saved.conversations.row(name) is some(conversation)
        and conversation.changed_at <= quiet_since {
      has_jobs_for(saved, result, name, conversation.lines, languages)
    }
  }

  var jobs = List<Job>()
  conversations = settled(saved, quiet_since)
  for at, (name, conversation) in conversations {
    invariant every job in jobs {
      any i in 0..at { conversations[i].0 == job.conversation }
    }

    invariant every i in 0..at {
      has_jobs_for(saved, jobs, conversations[i].0, conversations[i].1.lines, languages)
    }

    jobs += jobs_of(saved, name, conversation.lines, languages)
  }

  jobs
}

pub spec fn has_jobs_for(
  saved: State,
  jobs: [Job],
  name: Str,
  lines: [Line],
  languages: [Text],
) -> Bool {
  every language in languages {
    every line in lines {
      if saved.needs_order(line, language) {
        any job in jobs { job.conversation == name and job.language == language }
      }
    }
  }
}
