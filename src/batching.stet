// Decides which translator gets which conversation.
import ./dialogue { Line, Source }
import ./roster { Translator }

// The lines of one conversation that have to be ordered in one language. A job is never split.
pub data Job { conversation: Text, language: Text, lines: List<Line> }

pub fn Job.words(self) -> Size { @lines.sum(line => line.source.words()) }

// A translator, with the words that they have room for, and the conversations that they're working
// on, each with its language.
pub data Desk { translator: Translator, room: Size, working_on: Set<(Text, Text)> = Set() }

// `desk` is a position among the desks that were planned for.
pub data Assignment { desk: Size, job: Job, words: Size }

// A job that's in neither list is waiting for room.
pub data Plan { assignments: List<Assignment>, too_large: List<Job> }

fn Desk.could_ever_take(self, language: Str, words: Size) -> Bool {
  @translator.languages.any(it => it == language) and words <= @translator.capacity
}

// Whoever is working on a conversation gets the rest of it, even if that means waiting for them.
// Otherwise it goes to whoever has the most room.
fn choose(desks: [Desk], rooms: [Size], job: Job, words: Size) -> Size? {
  require rooms.size == desks.size
  claim match result {
    some(at) => at < desks.size and desks[at].could_ever_take(job.language, words)
    none => not desks.any(desk => desk.could_ever_take(job.language, words))
  }

  var best: Size? = none, best_rank = (false, 0)
  for at, desk in desks {
    if not desk.could_ever_take(job.language, words) { continue }
    rank = (desk.working_on.has((job.conversation, job.language)), Int(rooms[at]))
    if best is none or rank > best_rank { (best, best_rank) = (at, rank) }
  }

  best
}

// Leaves out the lines that are `taken` in this language, and those that repeat an earlier line.
fn Job.without_repeats(self, taken: Set<(Text, Source)>) -> Job {
  var lines = List<Line>(), seen = Set<Source>()
  for line in @lines {
    if not taken.has((@language, line.source)) and seen.add(line.source) { lines.push(line) }
  }

  Job { conversation: @conversation, language: @language, lines }
}

spec fn words_given(assignments: [Assignment], desk: Int) -> Int {
  assignments.sum(it => if it.desk == desk { it.words } else { 0 })
}

// Hands out the jobs, first come, first served.
pub fn plan(jobs: [Job], desks: [Desk]) -> Plan {
  claim every at, desk in desks { words_given(result.assignments, at) <= desk.room }
  claim every it in result.assignments {
    it.desk < desks.size
      and it.words == it.job.words()
      and desks[it.desk].translator.languages.any(language => language == it.job.language)
  }

  var assignments = List<Assignment>(), too_large = List<Job>(), taken = Set<(Text, Source)>()
  var rooms: List<Size> = desks.map(desk => desk.room)
  for wanted in jobs {
    invariant every at in 0..desks.size {
      words_given(assignments, at) + rooms[at] <= desks[at].room
    }

    job = wanted.without_repeats(taken)
    if job.lines.is_empty() { continue }

    words = job.words()
    desk = choose(desks, rooms, job, words) else {
      too_large.push(job)
      continue
    }

    if words <= rooms[desk] {
      rooms[desk] -= words
      for line in job.lines { taken.add((job.language, line.source)) }
      assignments.push(Assignment { desk, job, words })
    } else {
      rooms[desk] = 0  // Keep the room for this job, or smaller ones could overtake it forever.
    }
  }

  Plan { assignments, too_large }
}
