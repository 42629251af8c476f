// Finds the rectangles that are within reach of a given one, without trying them all.
import ./reach { Gaps, Reach }

// The lanes' widths can add up to more than an Int holds.
pub type Edge = i128 where it >= 0

// The sides are in millimetres.
pub data Area { front: Int, rear: Int, left: Edge, right: Edge }

pub fn Area.gaps_to(self, other: Area) -> Gaps {
  Gaps {
    along: max(max(i128(@front) - other.rear, i128(other.front) - @rear), 0),
    across: max(max(@left - other.right, other.left - @right), 0),
  }
}

inline fn Area.is_within(self, reach: Reach, other: Area) -> Bool {
  claim result == reach.takes_in(other.gaps_to(self))

  // It's quicker to try the rectangle around the whole reach first, and most reaches are just that.
  if reach.steps.is_empty() { return false }
  along = reach.steps[0].along.units
  across = reach.steps[reach.steps.size - 1].across.units
  i128(other.front) - @rear < along
    and i128(@front) - other.rear < along
    and other.left - @right < across
    and @left - other.right < across
    and (reach.steps.size == 1 or reach.includes(other.gaps_to(self)))
}

spec fn Area.contains(self, other: Area) -> Bool {
  @front <= other.front and other.rear <= @rear and @left <= other.left and other.right <= @right
}

pub data Item { id: Size, area: Area }

// The items from some index up to `end`, which all lie within `bounds`.
data Run { end: Size, bounds: Area }

// A run starts at each item, so a search can skip to its end if it's out of reach.
pub type Index { pub readonly items: List<Item>, runs: List<Run> }
  claim @runs.size == @items.size
  claim every at, run in @runs {
    at < run.end <= @items.size and every i in at..run.end { run.bounds.contains(@items[i].area) }
  }

pub fn Index.new(take items: List<Item>) -> Index {
  claim is_permutation(result.items, old items)

  items.sort_with((a, b) => is_before_in_z_order(a.area, b.area))
  var runs = List<Run>()
  for at, end in run_ends(items.size) { runs.push(Run { end, bounds: bounds_of(items[at..end]) }) }

  Index { items, runs }
}

// Compares two corners as if the bits of their coordinates were interleaved, so that neighbors in
// the list tend to be neighbors on the deck. Only a search's speed depends on that.
fn is_before_in_z_order(a: Area, b: Area) -> Bool {
  along = a.front ^ b.front
  across = a.left ^ b.left
  has_higher_bit_across = along < across and along < (along ^ across)
  if has_higher_bit_across { a.left < b.left } else { a.front < b.front }
}

// The runs make a binary tree. The first has every item, and each is its own first item followed
// by two runs that halve the rest.
fn run_ends(size: Size) -> List<Size> {
  claim result.size == size and every at, end in result { at < end <= size }

  var ends = List.filled(size, size)
  for at in 0..size {
    end = ends[at]
    middle = (at + 1 + end) / 2
    if at + 1 < middle { ends[at + 1] = middle }
    if middle < end { ends[middle] = end }
  }

  ends
}

fn bounds_of(items: [Item]) -> Area {
  proved require not items.is_empty()
  claim every item in items { result.contains(item.area) }

  var bounds = items[0].area
  for item in items {
    bounds = Area {
      front: min(bounds.front, item.area.front),
      rear: max(bounds.rear, item.area.rear),
      left: min(bounds.left, item.area.left),
      right: max(bounds.right, item.area.right),
    }
  }

  bounds
}

pub fn Index.within(self, reach: Reach, area: Area) -> List<Item> {
  claim every item in result { @items.has(item) and reach.takes_in(area.gaps_to(item.area)) }
  claim every item in @items {
    if reach.takes_in(area.gaps_to(item.area)) { result.has(item) }
  }

  var found = List<Item>(), at = 0
  while at < @items.size {
    if @runs[at].bounds.is_within(reach, area) {
      if @items[at].area.is_within(reach, area) { found.push(@items[at]) }
      at += 1
    } else {
      at = @runs[at].end
    }
  }

  found
}
