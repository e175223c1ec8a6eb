// Decides which translator gets which conversation.
import ./dialogue { Line, Source }
import ./roster { Translator }

// The lines of one conversation that have to be ordered in one language. A job is never split.
pub data Job {
  conversation: Text,
  language: Text,
  lines: List<Line>,
  passed_over: List<Text> = [],  // These translators get it only if nobody else could.
}

pub spec fn Job.word_count(self) -> Int { @lines.sum(line => line.source.word_count()) }

pub fn Job.words(self) -> Size {
  claim result == @word_count()

  @lines.sum(line => line.source.words())
}

// No conversation has two jobs in one language.
pub spec fn are_distinct(jobs: [Job]) -> Bool {
  every i in 0..jobs.size {
    every j in 0..i {
      jobs[i].conversation != jobs[j].conversation or jobs[i].language != jobs[j].language
    }
  }
}

// A translator, with the words that they have room for, and the conversations that they're working
// on, each with its language.
pub data Desk { translator: Translator, room: Size, working_on: Set<(Text, Text)> = Set() }

// `turn` and `desk` are positions among the jobs and the desks that were planned for.
pub data Assignment { turn: Size, desk: Size, job: Job, words: Size }

// A job that's in no list has only lines that are ordered with other conversations.
pub data Plan {
  assignments: List<Assignment>,
  waiting: ProofOnly<List<Assignment>>,
  too_large: List<Job>,
  tried_by_all: List<Job>,  // All who could take these are passed over, and get another chance.
}

fn Desk.could_ever_take(self, language: Str, words: Size) -> Bool {
  claim result
    == (words <= @translator.capacity and any it in @translator.languages { it == language })

  @translator.languages.any(it => it == language) and words <= @translator.capacity
}

fn Desk.is_passed_over(self, job: Job) -> Bool { job.passed_over.has(@translator.name) }

fn Desk.is_working_on(self, job: Job) -> Bool { @working_on.has((job.conversation, job.language)) }

// Whoever is working on a conversation comes first, and then anyone who isn't passed over for it.
fn Desk.priority(self, job: Job) -> Int {
  if @is_working_on(job) { 2 } else if @is_passed_over(job) { 0 } else { 1 }
}

// Only those with the highest priority may have a job, even if that means waiting for them.
pub spec fn is_eligible(desks: [Desk], at: Int, job: Job, words: Size) -> Bool {
  0 <= at < desks.size
    and desks[at].could_ever_take(job.language, words)
    and (desks[at].is_working_on(job) or every other in desks {
      if other.could_ever_take(job.language, words) {
        not other.is_working_on(job)
          and (other.is_passed_over(job) or not desks[at].is_passed_over(job))
      }
    })
}

fn has_tried_everyone(desks: [Desk], job: Job, words: Size) -> Bool {
  desks.all(desk => desk.is_passed_over(job) or not desk.could_ever_take(job.language, words))
}

// Returns the eligible desk that has the most room.
fn choose(desks: [Desk], rooms: [Size], job: Job, words: Size) -> Size? {
  require rooms.size == desks.size
  claim match result {
    some(at) => is_eligible(desks, at, job, words) and every other in 0..desks.size {
      if is_eligible(desks, other, job, words) { rooms[other] <= rooms[at] }
    }
    none => not desks.any(desk => desk.could_ever_take(job.language, words))
  }

  var best: Size? = none, best_rank = (0, 0)
  for at, desk in desks {
    invariant if best is some(chosen) {
      chosen < at
        and desks[chosen].could_ever_take(job.language, words)
        and best_rank == (desks[chosen].priority(job), Int(rooms[chosen]))
    }

    if not desk.could_ever_take(job.language, words) { continue }
    rank = (desk.priority(job), Int(rooms[at]))
    if best is none or rank > best_rank { (best, best_rank) = (at, rank) }
  }

  best
}

pub spec fn Job.has_source(self, source: Source) -> Bool {
  any line in @lines { line.source == source }
}

pub spec fn Job.is_part_of(self, whole: Job) -> Bool {
  @conversation == whole.conversation
    and @language == whole.language
    and @passed_over == whole.passed_over
    and every line in @lines { whole.lines.has(line) }
}

spec fn Job.has_no_repeats(self) -> Bool {
  every i in 0..@lines.size {
    every j in 0..i { @lines[i].source != @lines[j].source }
  }
}

// Leaves out the lines that are `taken` in this language, and those that repeat an earlier line.
fn Job.without_repeats(self, taken: Set<(Text, Source)>) -> Job {
  claim result.is_part_of(self) and result.has_no_repeats()
  claim every line in @lines {
    result.has_source(line.source) == not taken.has((@language, line.source))
  }

  var lines = List<Line>(), seen = Set<Source>()
  for line in @lines {
    invariant every source: Source {
      seen.has(source) == any it in lines { it.source == source }
    }

    if not taken.has((@language, line.source)) and seen.add(line.source) { lines.push(line) }
  }

  Job { conversation: @conversation, language: @language, lines, passed_over: @passed_over }
}

pub spec fn words_given(assignments: [Assignment], desk: Int) -> Int {
  assignments.sum(it => if it.desk == desk { it.words } else { 0 })
}

pub spec fn is_assigned(assignments: [Assignment], language: Str, source: Source) -> Bool {
  any it in assignments { it.job.language == language and it.job.has_source(source) }
}

// This is all of `whole`, but for lines that are assigned with other conversations.
spec fn Job.stands_for(self, whole: Job, assignments: [Assignment]) -> Bool {
  @is_part_of(whole) and @has_no_repeats() and every line in whole.lines {
    @has_source(line.source) or is_assigned(assignments, whole.language, line.source)
  }
}

// Each of these is a whole job, at a desk that may have it. They're in the jobs' order.
pub spec fn are_whole_jobs(
  these: [Assignment],
  assignments: [Assignment],
  jobs: [Job],
  desks: [Desk],
) -> Bool {
  every i, it in these {
    it.turn < jobs.size
      and it.job.stands_for(jobs[it.turn], assignments)
      and is_eligible(desks, it.desk, it.job, it.words)
      and every j in 0..i { these[j].turn < it.turn }
  }
}

spec fn share_no_source(assignments: [Assignment]) -> Bool {
  every i, it in assignments {
    every j in 0..i {
      assignments[j].job.language != it.job.language
        or every line in it.job.lines { not assignments[j].job.has_source(line.source) }
    }
  }
}

// Everyone who may have a waiting job lacks the room, or is keeping it for an earlier one.
spec fn have_to_wait(waiting: [Assignment], assignments: [Assignment], desks: [Desk]) -> Bool {
  every it in waiting {
    every at in 0..desks.size {
      if is_eligible(desks, at, it.job, it.words) {
        words_given(assignments, at) + it.words > desks[at].room
          or any earlier in waiting { earlier.desk == at and earlier.turn < it.turn }
      }
    }
  }
}

// This desk has words on order, so it'll have more room once they're delivered.
pub spec fn is_busy(desks: [Desk], at: Int, assignments: [Assignment]) -> Bool {
  0 <= at < desks.size
    and desks[at].room - words_given(assignments, at) < desks[at].translator.capacity
}

spec fn are_not_overtaken(waiting: [Assignment], assignments: [Assignment]) -> Bool {
  every it in waiting {
    every other in assignments {
      if other.desk == it.desk and other.words > 0 { other.turn < it.turn }
    }
  }
}

// The job is assigned, waiting or too large.
pub spec fn is_dealt_with(
  job: Job,
  turn: Int,
  assignments: [Assignment],
  waiting: [Assignment],
  too_large: [Job],
) -> Bool {
  (every line in job.lines { is_assigned(assignments, job.language, line.source) })
    or (any it in waiting { it.turn == turn })
    or any it in too_large { it.is_part_of(job) and it.has_no_repeats() }
}

// Hands out the jobs, first come, first served.
pub fn plan(jobs: [Job], desks: [Desk]) -> Plan {
  claim every at, desk in desks { words_given(result.assignments, at) <= desk.room }
  claim every it in result.assignments {
    it.desk < desks.size
      and it.words == it.job.word_count()
      and desks[it.desk].translator.languages.any(language => language == it.job.language)
  }

  claim are_whole_jobs(result.assignments, result.assignments, jobs, desks)
  claim share_no_source(result.assignments)

  // No job is held back without a reason.
  claim every turn, job in jobs {
    is_dealt_with(job, turn, result.assignments, result.waiting, result.too_large)
  }

  claim every job in result.too_large {
    not desks.any(desk => desk.could_ever_take(job.language, job.words()))
  }

  claim every job in result.tried_by_all {
    every desk in desks {
      job.passed_over.has(desk.translator.name)
        or not desk.could_ever_take(job.language, job.words())
    }
  }

  claim are_whole_jobs(result.waiting, result.assignments, jobs, desks)
  claim every it in result.waiting { it.words == it.job.word_count() }
  claim have_to_wait(result.waiting, result.assignments, desks)
  claim every it in result.waiting { is_busy(desks, it.desk, result.assignments) }
  claim are_not_overtaken(result.waiting, result.assignments)

  var assignments = List<Assignment>(), too_large = List<Job>(), tried_by_all = List<Job>()
  spec var waiting: List<Assignment> = []
  var rooms: List<Size> = desks.map(desk => desk.room), taken = Set<(Text, Source)>()
  for turn, wanted in jobs {
    invariant every at in 0..desks.size {
      words_given(assignments, at) + rooms[at] <= desks[at].room
    }

    invariant every at in 0..desks.size {
      words_given(assignments, at) + rooms[at] == desks[at].room
        or any it in waiting { it.desk == at }
    }

    invariant every it in waiting {
      it.turn < turn and it.desk < rooms.size and rooms[it.desk] == 0
    }

    invariant every it in assignments { it.turn < turn }
    invariant every language: Text {
      every source: Source {
        taken.has((language, source)) == is_assigned(assignments, language, source)
      }
    }

    invariant are_whole_jobs(assignments, assignments, jobs, desks)
    invariant are_whole_jobs(waiting, assignments, jobs, desks)
    invariant share_no_source(assignments)
    invariant every i in 0..turn { is_dealt_with(jobs[i], i, assignments, waiting, too_large) }
    invariant have_to_wait(waiting, assignments, desks)
    invariant every at in 0..desks.size { words_given(assignments, at) >= 0 }
    invariant every it in waiting { is_busy(desks, it.desk, assignments) }
    invariant are_not_overtaken(waiting, assignments)

    job = wanted.without_repeats(taken)
    if job.lines.is_empty() { continue }

    words = job.words()
    desk = choose(desks, rooms, job, words) else {
      too_large.push(job)
      continue
    }

    if has_tried_everyone(desks, job, words) { tried_by_all.push(job) }
    if words <= rooms[desk] {
      rooms[desk] -= words
      job.add_sources_to(edit taken)
      assignments.push(Assignment { turn, desk, job, words })
    } else {
      rooms[desk] = 0  // Keep the room for this job, or smaller ones could overtake it forever.
      spec waiting += [Assignment { turn, desk, job, words }]
    }
  }

  Plan { assignments, waiting: proof_only(waiting), too_large, tried_by_all }
}

fn Job.add_sources_to(self, edit taken: Set<(Text, Source)>) {
  claim every language: Text {
    every source: Source {
      taken.has((language, source))
        == ((old taken).has((language, source)) or (language == @language and @has_source(source)))
    }
  }

  for at, line in @lines {
    invariant every language: Text {
      every source: Source {
        taken.has((language, source))
          == ((old taken).has((language, source))
            or (language == @language and any i in 0..at { @lines[i].source == source }))
      }
    }

    taken.add((@language, line.source))
  }
}
