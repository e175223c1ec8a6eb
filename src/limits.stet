// Which length limits a translation has to fit. One translation serves every line with its source.
import ./dialogue { Line, MaxLength, Source }

// A conversation's name, and a line's id in it.
pub type LineKey = (Text, Text)

// The lines that had one source at one time, each with its limit.
pub type Limits = Map<LineKey, MaxLength?>

pub spec fn are_gathered(name: Str, lines: [Line], found: Map<Source, Limits>) -> Bool {
  every line in lines {
    if found.get(line.source) is some(sharing) { sharing.has((name, line.id)) }
  }
}

// Adds each of a conversation's lines under its source, if that's one of `found`'s.
pub fn gather(name: Str, lines: [Line], edit found: Map<Source, Limits>) {
  claim are_gathered(name, lines, found)
  claim every source, had in old found {
    found.get(source) is some(sharing) and every key, _ in had { sharing.has(key) }
  }

  claim every source, sharing in found {
    (old found).get(source) is some(had) and every key, limit in sharing {
      had.get(key) == some(limit)
        or (key.0 == name and lines.has(Line { id: key.1, source, max_length: limit }))
    }
  }

  for at, line in lines {
    invariant are_gathered(name, lines[..at], found)

    if edit found.get(line.source) is some(sharing) { sharing[(name, line.id)] = line.max_length }
  }
}

pub spec fn allows(limit: MaxLength?, length: Int) -> Bool {
  if limit is some(most) { length <= most }
}

pub fn tightest(limits: Limits) -> MaxLength? {
  claim every _, limit in limits {
    if limit is some(most) { result is some(least) and least <= most }
  }

  claim result is none or any _, limit in limits { limit == result }

  limits.values().filter_map(limit => limit).min()
}

// A line that has the source now counts with its current limit. One that has been reworded or
// removed may be edited back, so it counts with the last limit that it had with the source.
pub fn for_delivery(last_seen: Limits, now: Limits) -> MaxLength? {
  claim every length: Int {
    allows(result, length)
      == ((every _, limit in now { allows(limit, length) })
        and every line, limit in last_seen { now.has(line) or allows(limit, length) })
  }

  // Nothing is sent back for a limit that its line no longer has.
  claim if result is not none {
    (any _, limit in now { limit == result })
      or any line, limit in last_seen { limit == result and not now.has(line) }
  }

  var counted = copy last_seen
  for line, limit in now {
    invariant every key: LineKey {
      counted.get(key)
        == if now.has(key) and not _rest.has(key) { now.get(key) } else { last_seen.get(key) }
    }

    counted[line] = limit
  }

  tightest(counted)
}
