// The log. A problem is met again at every retry, but is logged only when it starts and ends.
import system
import tasks

shared port Alerts = Ongoing { raise, clear }
default Alerts = Ongoing {}

type Ongoing { problems: Map<Text, Text> = Map() }

// Returns whether this is news.
fn Ongoing.raise(edit self, subject: Str, problem: Str) -> Bool {
  is_new = @problems.get(subject) != problem
  @problems[subject] = problem
  is_new
}

fn Ongoing.clear(edit self, subject: Str) -> Bool { @problems.swap_remove(subject) is not none }

pub fn note(event: Str) { Log.line(system.unquoted_line(event)) }

pub fn raise(subject: Str, problem: Str) {
  if tasks.is_canceled() { return }  // At shutdown, whatever was under way fails.
  if Alerts.raise(subject, problem) { note("{subject}: {problem}") }
}

pub fn clear(subject: Str) {
  if Alerts.clear(subject) { note("{subject}: the problem is over") }
}
