import random
import ./deck { Metres }
import ./rulebook { Distances }

fn random_area(edit rng: random.Rng) -> Area {
  front = rng.between(-5, 40)
  left = rng.between(0, 45)
  Area { front, rear: front + rng.between(1, 12), left, right: left + rng.between(1, 12) }
}

test "a search finds what trying every item finds" (seed: u64, size: u8) {
  var rng = random.new(seed), items = List<Item>()
  for id in 0..Int(size) { items.push(Item { id, area: random_area(edit rng) }) }
  area = random_area(edit rng)
  rules = List.filled_by(rng.between(1, 4), _ => Distances {
    along: Metres.units(rng.between(1, 20)),
    across: Metres.units(rng.between(1, 20)),
  })

  expect Index(items).within(Reach(rules), area).sorted_by(item => item.id)
    == items.filter(item => rules.any(needed => area.gaps_to(item.area).fall_short_of(needed)))
}

test "a gap is measured between the nearest sides, and is 0 if they touch or overlap" {
  area = Area { front: 0, rear: 4, left: 5, right: 7 }
  expect area.gaps_to(Area { front: 3, rear: 9, left: 1, right: 9 }) == Gaps { along: 0, across: 0 }
  expect area.gaps_to(Area { front: 4, rear: 9, left: 1, right: 5 }) == Gaps { along: 0, across: 0 }
  expect area.gaps_to(Area { front: 5, rear: 9, left: 1, right: 3 }) == Gaps { along: 1, across: 2 }
}

// No answer depends on these two, so no claim would notice if they only made a search slow.
test "each run halves what follows its first item" { expect run_ends(7) == [7, 4, 3, 4, 7, 6, 7] }

test "the items of a grid are listed a square at a time" {
  var items = List<Item>()
  for id in 0..8 {
    front = id / 4
    left = id % 4
    items.push(Item { id, area: Area { front, rear: front + 1, left, right: left + 1 } })
  }

  expect Index(items).items.map(item => item.id) == [0, 1, 4, 5, 2, 3, 6, 7]
}
