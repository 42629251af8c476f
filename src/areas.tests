import random

fn random_area(edit rng: random.Rng) -> Area {
  front = rng.between(-5, 40)
  left = rng.between(-5, 40)
  Area { front, rear: front + rng.between(1, 12), left, right: left + rng.between(1, 12) }
}

test "a search finds what trying every item finds" (seed: u64, size: u8) {
  var rng = random.new(seed), items = List<Item>()
  for id in 0..Int(size) { items.push(Item { id, area: random_area(edit rng) }) }
  area = random_area(edit rng)
  expect Index(items).overlapping(area).sorted_by(item => item.id)
    == items.filter(item => item.area.overlaps(area))
}

test "areas that only touch don't overlap" {
  area = Area { front: 0, rear: 4, left: 0, right: 2 }
  expect area.overlaps(Area { front: 3, rear: 9, left: 1, right: 9 })
  expect not area.overlaps(Area { front: 4, rear: 9, left: 1, right: 9 })
  expect not area.overlaps(Area { front: 3, rear: 9, left: 2, right: 9 })
}

// No answer depends on these two, so no claim would notice if they only made a search slow.
test "each run halves what follows its first item" { expect run_ends(7) == [7, 4, 3, 4, 7, 6, 7] }

test "the items of a grid are listed a square at a time" {
  var items = List<Item>()
  for id in 0..8 {
    front = id / 4
    left = id % 4
    items.push(Item { id, area: Area { front, rear: front + 1, left, right: left + 1 } })
  }

  expect Index(items).items.map(item => item.id) == [0, 1, 4, 5, 2, 3, 6, 7]
}
