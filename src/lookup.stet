// Looks up the earliest rule that covers two loads, by their cargo groups.
import ./rulebook { Rule }
import ./sieve { Sieve }

// `lines` maps a group, and then another, to the earliest of the rules that name them together.
pub type Lookup { pub readonly rules: ProofOnly<List<Rule>>, lines: Lines, sieve: Sieve }
  claim are_earliest(@lines, @rules) and @sieve.rules == @rules

type Lines = Map<Text, Map<Text, Int>>

spec fn line_for(lines: Lines, a: Text, b: Text) -> Int? { (try lines.get(a)).get(b) }

spec fn are_earliest(lines: Lines, rules: [Rule]) -> Bool {
  every a: Text {
    every b: Text {
      if line_for(lines, a, b) is some(line) {
        (any rule in rules { rule.line == line and rule.names(a, b) }) and every rule in rules {
          if rule.names(a, b) { line <= rule.line }
        }
      } else {
        every rule in rules { not rule.names(a, b) }
      }
    }
  }
}

pub fn Lookup.new(rules: [Rule]) -> Lookup {
  claim result.rules == rules

  var lines = Lines()
  for at, rule in rules {
    invariant are_earliest(lines, rules[..at])

    add_line(edit lines, rule.first, rule.second, rule.line)
    add_line(edit lines, rule.second, rule.first, rule.line)
  }

  Lookup { rules: proof_only(rules), lines, sieve: Sieve(rules) }
}

fn add_line(edit lines: Lines, a: Text, b: Text, line: Int) {
  claim line_for(lines, a, b) == min(line_for(old lines, a, b) else line, line)
  claim every x: Text {
    every y: Text {
      (x == a and y == b) or line_for(lines, x, y) == line_for(old lines, x, y)
    }
  }

  edit partners = lines.get_or_insert(a, Map())
  partners[b] = min(partners.get(b) else line, line)
}

// With no more groups than this in a load, it's as quick to try them all as to sieve them.
const few_groups = 2

// Returns the line of the earliest rule that covers the two loads.
pub fn Lookup.earliest(self, a: [Text], b: [Text]) -> Int? {
  claim if result is some(line) {
    any rule in @rules { rule.line == line and rule.covers(a, b) }
  }

  claim every rule in @rules {
    if rule.covers(a, b) { result is some(line) and line <= rule.line }
  }

  if a.size > few_groups and b.size > few_groups and not @sieve.may_cover(a, b) { return none }

  var earliest: Int? = none
  for at, group in a {
    invariant if earliest is some(line) {
      any rule in @rules { rule.line == line and rule.covers(a, b) }
    }

    invariant every rule in @rules {
      if rule.covers(a[..at], b) { earliest is some(line) and line <= rule.line }
    }

    if @earliest_with(group, b) is some(line) { earliest = min(earliest else line, line) }
  }

  earliest
}

fn Lookup.earliest_with(self, group: Text, load: [Text]) -> Int? {
  claim if result is some(line) {
    any other in load { line_for(@lines, group, other) == line }
  }

  claim every other in load {
    if line_for(@lines, group, other) is some(line) { result is some(least) and least <= line }
  }

  partners = try @lines.get(group)
  load.filter_map(other => partners.get(other)).min()
}
