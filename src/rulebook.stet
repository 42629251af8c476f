// The segregation table's rules, and a way to look them up by cargo group.
import ./deck { Length }

pub data Distances { along: Length, across: Length }

// A plain rule has no distances.
pub data Rule { first: Text, second: Text, line: Int, distances: Distances? = none }

// The lanes' widths are only there if a rule has distances.
pub data Table { rules: List<Rule>, lane_widths: List<Length> = [] }

spec fn Rule.names(self, a: Text, b: Text) -> Bool {
  (@first == a and @second == b) or (@first == b and @second == a)
}

// True if the rule names a group of one load and a group of the other.
pub spec fn Rule.covers(self, a: [Text], b: [Text]) -> Bool {
  (a.has(@first) and b.has(@second)) or (a.has(@second) and b.has(@first))
}

// Maps a group, and then another, to the earliest line that names them together.
pub type Lookup { lines: Map<Text, Map<Text, Int>> }

spec fn Lookup.line_for(self, a: Text, b: Text) -> Int? { (try @lines.get(a)).get(b) }

pub spec fn Lookup.is_for(self, rules: [Rule]) -> Bool {
  (every a: Text {
    every b: Text {
      if @line_for(a, b) is some(line) {
        any rule in rules { rule.line == line and rule.names(a, b) }
      }
    }
  })
    and every rule in rules {
      @line_for(rule.first, rule.second) is some(line)
        and line <= rule.line
        and @line_for(rule.second, rule.first) is some(back)
        and back <= rule.line
    }
}

pub fn Lookup.new(rules: [Rule]) -> Lookup {
  claim result.is_for(rules)

  var lookup = Lookup { lines: Map() }
  for at, rule in rules {
    invariant lookup.is_for(rules[..at])

    lookup.add(rule.first, rule.second, rule.line)
    lookup.add(rule.second, rule.first, rule.line)
  }

  lookup
}

fn Lookup.add(edit self, a: Text, b: Text, line: Int) {
  claim @line_for(a, b) == min((old self).line_for(a, b) else line, line)
  claim every x: Text {
    every y: Text {
      (x == a and y == b) or @line_for(x, y) == (old self).line_for(x, y)
    }
  }

  edit partners = @lines.get_or_insert(a, Map())
  partners[b] = min(partners.get(b) else line, line)
}

// Returns the line of the earliest rule that covers the two loads.
pub fn Lookup.earliest(self, a: [Text], b: [Text]) -> Int? {
  var earliest: Int? = none
  for group in a {
    partners = @lines.get(group) else continue
    for other in b {
      if partners.get(other) is some(line) { earliest = min(earliest else line, line) }
    }
  }

  earliest
}
