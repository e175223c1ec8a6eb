import ./roster { Name }
import ./samples { said }

fn desk(name: Name, languages: [Name], room: Size) -> Desk {
  Desk { translator: Translator { name, languages, capacity: 5 }, room }
}

fn job(conversation: Str, texts: [Str], language: Str = "de") -> Job {
  Job { conversation, language, lines: texts.map(text => said(text)) }
}

fn handed_out(jobs: [Job], desks: [Desk]) -> List<Text> {
  plan(jobs, desks).assignments.map(it => {
    "{desks[it.desk].translator.name}: {it.job.lines.map(line => copy line.id).join(", ")}"
  })
}

test "a whole conversation goes to whoever has the most room in its language" {
  desks = [desk("anna", ["de"], 3), desk("bert", ["de"], 4), desk("luc", ["fr"], 5)]
  expect handed_out([job("gate", ["a b", "c"]), job("inn", ["d", "e"])], desks)
    == ["bert: a b, c", "anna: d, e"]
}

test "a translator's room is shared between their languages" {
  jobs = [job("gate", ["a b"], "de"), job("gate", ["a b"], "fr")]
  expect handed_out(jobs, [desk("anna", ["de", "fr"], 3)]) == ["anna: a b"]
  expect handed_out(jobs, [desk("anna", ["de", "fr"], 4)]) == ["anna: a b", "anna: a b"]
}

test "a conversation that's waiting for room isn't split or overtaken" {
  jobs = [job("gate", ["a b", "c d"]), job("inn", ["e"])]
  Plan { assignments, too_large, .. } = plan(jobs, [desk("anna", ["de"], 3)])
  expect assignments.is_empty() and too_large.is_empty()
}

test "a conversation that nobody could ever take holds up no other" {
  jobs = [job("gate", ["a b c d e", "f"]), job("inn", ["f"])]
  expect plan(jobs, [desk("anna", ["de"], 5)]).too_large == [jobs[0]]
  expect handed_out(jobs, [desk("anna", ["de"], 5)]) == ["anna: f"]
}

test "the rest of a conversation waits for whoever is working on it" {
  var desks = [desk("anna", ["de"], 2), desk("bert", ["de"], 5)]
  desks[0].working_on.add(("gate", "de"))
  expect handed_out([job("gate", ["a b"])], desks) == ["anna: a b"]
  expect handed_out([job("gate", ["a b c"])], desks).is_empty()
}

type Few = Int where 0 <= it <= 3

test "given room, each source is ordered exactly once" (conversations: List<List<Few>>) {
  var jobs = List<Job>(), wanted = Set<Text>()
  for index, numbers in conversations {
    lines = numbers.map(number => said("{number}"))
    for line in lines { wanted.add(line.id) }
    jobs.push(Job { conversation: "{index}", language: "de", lines })
  }

  assignments = plan(jobs, [desk("anna", ["de"], 5), desk("bert", ["de"], 5)]).assignments
  ordered = assignments.flat_map(it => it.job.lines.map(line => copy line.id))
  expect ordered.sorted() == wanted.keys().sorted()
}
