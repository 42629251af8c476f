// Tells quickly that no rule covers two large loads, without trying every two of their groups.
import bitset { BitSet }
import ./rulebook { Rule }

// Beyond this many groups, some share a bit. That keeps the sets small, and only costs time.
const bit_count = 4096

// A group's own bit, and those of the groups that a rule names with it.
data Mark { bit: Size, partners: BitSet }

type Marks = Map<Text, Mark>

pub type Sieve { pub readonly rules: ProofOnly<List<Rule>>, marks: Marks }
  claim are_marked(@marks, @rules)

spec fn are_marked(marks: Marks, rules: [Rule]) -> Bool {
  every rule in rules {
    is_partner(marks, rule.first, rule.second) and is_partner(marks, rule.second, rule.first)
  }
}

spec fn is_partner(marks: Marks, a: Text, b: Text) -> Bool {
  marks.get(a) is some(mark) and marks.get(b) is some(other) and mark.partners.has(other.bit)
}

pub fn Sieve.new(rules: [Rule]) -> Sieve {
  claim result.rules == rules

  var marks = Marks()
  for at, rule in rules {
    invariant are_marked(marks, rules[..at])

    add_partner(edit marks, rule.first, rule.second)
    add_partner(edit marks, rule.second, rule.first)
  }

  Sieve { rules: proof_only(rules), marks }
}

fn add_partner(edit marks: Marks, a: Text, b: Text) {
  claim is_partner(marks, a, b)
  claim every x: Text {
    every y: Text {
      if is_partner(old marks, x, y) { is_partner(marks, x, y) }
    }
  }

  bit = marks.get_or_insert(b, Mark { bit: marks.size % bit_count, partners: BitSet() }).bit
  marks.get_or_insert(a, Mark { bit: marks.size % bit_count, partners: BitSet() }).partners.add(bit)
}

pub fn Sieve.may_cover(self, a: [Text], b: [Text]) -> Bool {
  claim result or every rule in @rules { not rule.covers(a, b) }

  var bits = BitSet()
  for at, group in b {
    invariant every done in b[..at] {
      if @marks.get(done) is some(mark) { bits.has(mark.bit) }
    }

    if @marks.get(group) is some(mark) { bits.add(mark.bit) }
  }

  a.any(group => @marks.get(group) is some(mark) and mark.partners.has_any(bits))
}
