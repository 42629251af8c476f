import random
import ../deck { Metres }

test "a reach includes the gaps that break any of its rules, and no others" (seed: u64) {
  var rng = random.new(seed), needs = List<Distances>()
  for _ in 0..rng.below(8) {
    needs.push(Distances {
      along: Metres.units(rng.between(1, 6)),
      across: Metres.units(rng.between(1, 6)),
    })
  }

  reach = Reach(needs)
  for along in 0..=6 {
    for across in 0..=6 {
      expect reach.includes(Gaps { along, across })
        == needs.any(needed => along < needed.along.units and across < needed.across.units)
    }
  }
}

// No answer depends on this, so no claim would notice if it only made a search slow.
test "a rule that reaches no further than another adds no step" {
  long = Distances { along: 48, across: 3 }
  wide = Distances { along: 3, across: 48 }
  expect Reach([wide, Distances { along: 48, across: 1 }, long, wide]).steps == [long, wide]
}
