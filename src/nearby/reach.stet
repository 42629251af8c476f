// How far several rules with distances reach, taken together.
import ../rulebook { Distances }

// How far apart two things are, in millimetres.
pub data Gaps { along: i128, across: i128 }

pub fn Gaps.fall_short_of(self, needed: Distances) -> Bool {
  @along < needed.along.units and @across < needed.across.units
}

spec fn reaches_as_far(a: Distances, b: Distances) -> Bool {
  b.along <= a.along and b.across <= a.across
}

// The steps make a staircase, on which each is shorter along the deck and longer across it. One
// rectangle around them all would take in pairs that break no rule.
pub type Reach { pub readonly steps: List<Distances> }
  claim is_staircase(@steps)

spec fn is_staircase(steps: [Distances]) -> Bool {
  every j in 0..steps.size {
    every i in 0..j {
      steps[j].along <= steps[i].along and steps[i].across < steps[j].across
    }
  }
}

pub spec fn Reach.takes_in(self, gaps: Gaps) -> Bool {
  any step in @steps { gaps.fall_short_of(step) }
}

pub fn Reach.new(take needs: List<Distances>) -> Reach {
  claim every step in result.steps { (old needs).has(step) }
  claim every needed in old needs {
    any step in result.steps { reaches_as_far(step, needed) }
  }

  needs.sort_with((a, b) => (a.along, a.across) < (b.along, b.across))
  var steps = List<Distances>()
  for at, needed in reverse needs {
    invariant every step in steps { needs[at..].has(step) }
    invariant every done in needs[at..] {
      any step in steps { reaches_as_far(step, done) }
    }

    if steps.last() is some(last) and needed.across <= last.across { continue }
    steps.push(needed)
  }

  Reach { steps }
}

pub fn Reach.includes(self, gaps: Gaps) -> Bool {
  claim result == @takes_in(gaps)

  // Of the steps that are long enough across, the first is the longest along.
  first = @steps.partition_point(step => step.across.units <= gaps.across)
  first < @steps.size and gaps.along < @steps[first].along.units
}
