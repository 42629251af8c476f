// The rule that a load doesn't have the same group written twice.
import ../problems { Problem, blames }
import ../syntax { Draft, Entry }

pub spec fn repeats_a_group(draft: Draft, line: Int) -> Bool {
  any entry in draft.vehicles { entry.line == line and has_a_group_twice(entry.load) }
}

spec fn has_a_group_twice(load: [Text]) -> Bool {
  any j in 0..load.size {
    any i in 0..j { load[i] == load[j] }
  }
}

pub fn find_repeated_groups(entries: [Entry]) -> List<Problem> {
  claim every place: Int? {
    blames(result, place)
      == any entry in entries { place == entry.line and has_a_group_twice(entry.load) }
  }

  var problems = List<Problem>()
  for entry in entries {
    problems += repeated_groups(entry.load).map(group => Problem {
      line: entry.line,
      message: "the cargo group \"{group}\" is written more than once in this load",
    })
  }

  problems
}

fn repeated_groups(load: [Text]) -> List<Text> {
  claim result.is_empty() == not has_a_group_twice(load)

  // Most loads have one group, and this saves building a set for each.
  if load.size == 1 { return [] }
  var seen = Set<Text>(), again = List<Text>()
  for at, group in load {
    invariant every name: Text { seen.has(name) == load[..at].has(name) }
    invariant again.is_empty() == not has_a_group_twice(load[..at])

    if not seen.add(group) { again.push(group) }
  }

  distinct_groups(again)
}

pub fn distinct_groups(load: [Text]) -> List<Text> {
  claim every group: Text { result.has(group) == load.has(group) }

  // Most loads have one group, and this saves building a set for each.
  if load.size == 1 { load.list() } else { Set.of(load).keys() }
}
