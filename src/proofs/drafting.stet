// How the claims of backlog, batching and packing add up to those of a batch.
part of drafting

proof fn whole_jobs_are_together(
  saved: State,
  jobs: [Job],
  desks: [Desk],
  assignments: [Assignment],
  batch: [Order],
  order: Order,
  it: Assignment,
  quiet_since: Moment,
) {
  require batching.are_distinct(jobs), every job in jobs { backlog.is_due(saved, job, quiet_since) }
  require batching.are_whole_jobs(assignments, assignments, jobs, desks)
  require every other in assignments {
    any drafted in batch { has_job(drafted, other.job) }
  }

  require assignments.has(it), has_job(order, it.job)
  claim is_together(saved, it.job.conversation, order, batch)

  prove every other in assignments {
    other == it
      or other.job.conversation != it.job.conversation
      or other.job.language != it.job.language
  }
}

proof fn items_are_due(
  saved: State,
  jobs: [Job],
  desks: [Desk],
  assignments: [Assignment],
  batch: [Order],
  quiet_since: Moment,
) {
  require every job in jobs { backlog.is_due(saved, job, quiet_since) }
  require batching.are_whole_jobs(assignments, assignments, jobs, desks)
  require every order in batch { packing.is_made_of(order, assignments) }
  claim every order in batch {
    every item in order.open_items {
      if memory.key(item.line.source) returns _ { is_due(saved, item, order.language, quiet_since) }
    }
  }
}

proof fn only_waiting_jobs_are_left(
  saved: State,
  jobs: [Job],
  desks: [Desk],
  plan: Plan,
  batch: [Order],
  name: Str,
  lines: [Line],
  languages: [Text],
  language: Text,
) {
  require backlog.has_jobs_for(saved, jobs, name, lines, languages), languages.has(language)
  require every job in jobs {
    if job.conversation == name { backlog.has_what_is_needed(saved, job, lines) }
  }

  require every turn, job in jobs {
    batching.is_dealt_with(job, turn, plan.assignments, plan.waiting, plan.too_large)
  }

  require batching.are_whole_jobs(plan.waiting, plan.assignments, jobs, desks)
  require every it in plan.assignments {
    any order in batch { has_job(order, it.job) }
  }

  claim is_provided_for(saved, name, lines, language, batch, plan.too_large)
    or any it in plan.waiting { it.job.language == language }
}
