import random
import ../deck { Metres }
import ../rulebook { Distances }

fn random_area(edit rng: random.Rng) -> Area {
  front = rng.between(-5, 40)
  left = rng.between(0, 45)
  Area { front, rear: front + rng.between(1, 12), left, right: left + rng.between(1, 12) }
}

test "a search finds what trying every footprint finds" (seed: u64, size: u8) {
  var rng = random.new(seed), footprints = List<Footprint>()
  for id in 0..Int(size) {
    footprints.push(Footprint { id, area: random_area(edit rng) })
  }

  area = random_area(edit rng)
  rules = List.filled_by(rng.between(1, 4), _ => Distances {
    along: Metres.units(rng.between(1, 20)),
    across: Metres.units(rng.between(1, 20)),
  })

  expect Index(footprints).within(Reach(rules), area).sorted_by(footprint => footprint.id)
    == footprints.filter(
      footprint => rules.any(needed => area.gaps_to(footprint.area).fall_short_of(needed))
    )
}

test "a gap is measured between the nearest sides, and is 0 if they touch or overlap" {
  area = Area { front: 0, rear: 4, left: 5, right: 7 }
  expect area.gaps_to(Area { front: 3, rear: 9, left: 1, right: 9 }) == Gaps { along: 0, across: 0 }
  expect area.gaps_to(Area { front: 4, rear: 9, left: 1, right: 5 }) == Gaps { along: 0, across: 0 }
  expect area.gaps_to(Area { front: 5, rear: 9, left: 1, right: 3 }) == Gaps { along: 1, across: 2 }
}

// No answer depends on these two, so no claim would notice if they only made a search slow.
test "each run halves what follows its first footprint" {
  expect run_ends(7) == [7, 4, 3, 4, 7, 6, 7]
}

test "the footprints of a grid are listed a square at a time" {
  var footprints = List<Footprint>()
  for id in 0..8 {
    front = id / 4
    left = id % 4
    footprints.push(Footprint { id, area: Area { front, rear: front + 1, left, right: left + 1 } })
  }

  expect Index(footprints).footprints.map(footprint => footprint.id) == [0, 1, 4, 5, 2, 3, 6, 7]
}
