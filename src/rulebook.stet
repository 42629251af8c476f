// The segregation table, and which loads each of its rules is about.
import ./deck { Length }

pub data Distances { along: Length, across: Length }

// A plain rule has no distances.
pub data Rule { first: Text, second: Text, line: Int, distances: Distances? = none }

// The lanes' widths are only there if a rule has distances.
pub data Table { rules: List<Rule>, lane_widths: List<Length> = [] }

pub spec fn Rule.names(self, a: Text, b: Text) -> Bool {
  (@first == a and @second == b) or (@first == b and @second == a)
}

// True if the rule names a group of one load and a group of the other.
pub spec fn Rule.covers(self, a: [Text], b: [Text]) -> Bool {
  (a.has(@first) and b.has(@second)) or (a.has(@second) and b.has(@first))
}
