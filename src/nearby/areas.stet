// Finds the vehicles whose footprints are within reach of a given area, without trying each one.
import ./reach { Gaps, Reach }

// The lanes' widths can add up to more than an Int holds.
pub type Edge = i128 where it >= 0

// The sides are in millimetres.
pub data Area { front: Int, rear: Int, left: Edge, right: Edge }

pub fn Area.gaps_to(self, other: Area) -> Gaps {
  Gaps {
    along: max(max(i128(@front) - other.rear, i128(other.front) - @rear), 0),
    across: max(max(@left - other.right, other.left - @right), 0),
  }
}

inline fn Area.is_within(self, reach: Reach, other: Area) -> Bool {
  claim result == reach.takes_in(other.gaps_to(self))

  // It's quicker to try the rectangle around the whole reach first, and most reaches are just that.
  if reach.steps.is_empty() { return false }
  along = reach.steps[0].along.units
  across = reach.steps[reach.steps.size - 1].across.units
  i128(other.front) - @rear < along
    and i128(@front) - other.rear < along
    and other.left - @right < across
    and @left - other.right < across
    and (reach.steps.size == 1 or reach.includes(other.gaps_to(self)))
}

spec fn Area.contains(self, other: Area) -> Bool {
  @front <= other.front and other.rear <= @rear and @left <= other.left and other.right <= @right
}

// The deck that a vehicle takes up. `id` is its index in the deck's vehicles.
pub data Footprint { id: Size, area: Area }

// The footprints from some index up to `end`, which all lie within `bounds`.
data Run { end: Size, bounds: Area }

// A run starts at each footprint, so a search can skip to its end if it's out of reach.
pub type Index { pub readonly footprints: List<Footprint>, runs: List<Run> }
  claim @runs.size == @footprints.size
  claim every at, run in @runs {
    at < run.end <= @footprints.size
      and every i in at..run.end { run.bounds.contains(@footprints[i].area) }
  }

pub fn Index.new(take footprints: List<Footprint>) -> Index {
  claim is_permutation(result.footprints, old footprints)

  footprints.sort_with((a, b) => is_before_in_z_order(a.area, b.area))
  var runs = List<Run>()
  for at, end in run_ends(footprints.size) {
    runs.push(Run { end, bounds: bounds_of(footprints[at..end]) })
  }

  Index { footprints, runs }
}

// Compares two corners as if the bits of their coordinates were interleaved, so that neighbors in
// the list tend to be neighbors on the deck. Only a search's speed depends on that.
fn is_before_in_z_order(a: Area, b: Area) -> Bool {
  along = a.front ^ b.front
  across = a.left ^ b.left
  has_higher_bit_across = along < across and along < (along ^ across)
  if has_higher_bit_across { a.left < b.left } else { a.front < b.front }
}

// The runs make a binary tree. The first has every footprint, and each is its own first footprint
// followed by two runs that halve the rest.
fn run_ends(size: Size) -> List<Size> {
  claim result.size == size and every at, end in result { at < end <= size }

  var ends = List.filled(size, size)
  for at in 0..size {
    end = ends[at]
    middle = (at + 1 + end) / 2
    if at + 1 < middle { ends[at + 1] = middle }
    if middle < end { ends[middle] = end }
  }

  ends
}

fn bounds_of(footprints: [Footprint]) -> Area {
  proved require not footprints.is_empty()
  claim every footprint in footprints { result.contains(footprint.area) }

  var bounds = footprints[0].area
  for footprint in footprints {
    bounds = Area {
      front: min(bounds.front, footprint.area.front),
      rear: max(bounds.rear, footprint.area.rear),
      left: min(bounds.left, footprint.area.left),
      right: max(bounds.right, footprint.area.right),
    }
  }

  bounds
}

pub fn Index.within(self, reach: Reach, area: Area) -> List<Footprint> {
  claim every footprint in result {
    @footprints.has(footprint) and reach.takes_in(area.gaps_to(footprint.area))
  }

  claim every footprint in @footprints {
    if reach.takes_in(area.gaps_to(footprint.area)) { result.has(footprint) }
  }

  var found = List<Footprint>(), at = 0
  while at < @footprints.size {
    if @runs[at].bounds.is_within(reach, area) {
      if @footprints[at].area.is_within(reach, area) { found.push(@footprints[at]) }
      at += 1
    } else {
      at = @runs[at].end
    }
  }

  found
}
