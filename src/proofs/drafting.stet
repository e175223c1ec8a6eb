// How the claims of backlog, batching and packing add up to those of a batch.
part of drafting

proof fn whole_jobs_are_together(
  saved: State,
  jobs: [Job],
  desks: [Desk],
  assignments: [Assignment],
  batch: [Order],
  order: Order,
  it: Assignment,
  quiet_since: Moment,
) {
  require batching.are_distinct(jobs), every job in jobs { backlog.is_due(saved, job, quiet_since) }
  require batching.are_whole_jobs(assignments, assignments, jobs, desks)
  require every other in assignments {
    any drafted in batch { has_job(drafted, other.job) }
  }

  require assignments.has(it), has_job(order, it.job)
  claim is_together(saved, it.job.conversation, order, batch)

  prove every other in assignments {
    other == it
      or other.job.conversation != it.job.conversation
      or other.job.language != it.job.language
  }
}

proof fn items_are_due(
  saved: State,
  jobs: [Job],
  desks: [Desk],
  assignments: [Assignment],
  batch: [Order],
  quiet_since: Moment,
) {
  require every job in jobs { backlog.is_due(saved, job, quiet_since) }
  require batching.are_whole_jobs(assignments, assignments, jobs, desks)
  require every order in batch { packing.is_made_of(order, assignments) }
  claim every order in batch {
    every item in order.open_items {
      if memory.key(item.line.source) returns _ { is_due(saved, item, order.language, quiet_since) }
    }
  }
}
