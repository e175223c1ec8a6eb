// The log. A problem is met again at every retry, but is logged only when it starts and ends.
import system
import tasks

shared port Alerts = Ongoing { raise, clear }
default Alerts = Ongoing {}

type Ongoing { problems: Map<Text, Set<Text>> = Map() }

// Returns those that are news.
fn Ongoing.raise(edit self, subject: Str, problems: [Text]) -> List<Text> {
  known = @problems.swap_remove(subject) else Set()
  @problems[subject] = Set.of(problems)
  problems.filter(it => not known.has(it))
}

fn Ongoing.clear(edit self, subject: Str) -> Bool { @problems.swap_remove(subject) is not none }

pub fn note(event: Str) { Log.line(system.unquoted_line(event)) }

// These are all the problems that the subject has now.
pub fn report(subject: Str, problems: [Text]) {
  if problems.is_empty() { return clear(subject) }
  if tasks.is_canceled() { return }  // At shutdown, whatever was under way fails.
  for problem in Alerts.raise(subject, problems) { note("{subject}: {problem}") }
}

pub fn raise(subject: Str, problem: Str) { report(subject, [problem]) }

pub fn clear(subject: Str) {
  if Alerts.clear(subject) { note("{subject}: the problem is over") }
}
