// Collects the forbidden pairs as the searches come across them. A pair may break many rules, of
// both kinds, and this is the one place that keeps just the earliest.
import ./deck { Deck, Metres }
import ./rulebook { Table }
import ./segregation { ClashKind, Clash, has_no_pair_twice, has_pair }

// `positions` maps two vehicles' indexes in the deck to their pair's index in `clashes`.
pub type Findings {
  pub readonly deck: read Deck,
  pub readonly segregation: ProofOnly<Table>,
  pub readonly clashes: List<Clash>,
  positions: Map<(Size, Size), Size>,
}
  claim every clash in @clashes { clash.is_among(@deck.vehicles, @segregation) }

  // However many rules a pair breaks, it takes the memory of one.
  claim has_no_pair_twice(@clashes)

  claim every ids, at in @positions { at < @clashes.size and is_of(@clashes[at], ids, @deck) }
  claim every at in 0..@clashes.size {
    any _, position in @positions { position == at }
  }

spec fn is_of(clash: Clash, ids: (Size, Size), deck: Deck) -> Bool {
  ids.0 < deck.vehicles.size
    and ids.1 < deck.vehicles.size
    and clash.first == deck.vehicles[ids.0]
    and clash.second == deck.vehicles[ids.1]
}

pub spec fn Findings.is_for(self, deck: Deck, segregation: Table) -> Bool {
  @deck.vehicles == deck.vehicles and @segregation == segregation
}

// True if nothing has been lost since `earlier`.
pub spec fn Findings.extends(self, earlier: Findings) -> Bool {
  @is_for(earlier.deck, earlier.segregation) and every clash in earlier.clashes {
    has_pair(@clashes, clash.first, clash.second, clash.rule_line)
  }
}

pub fn Findings.new(deck: Deck, segregation: Table) -> Findings {
  from deck

  claim result.is_for(deck, segregation)

  Findings { deck, segregation: proof_only(segregation), clashes: [], positions: Map() }
}

// Takes the vehicles by their indexes in the deck, so that a pair which is known already costs no
// copies.
pub fn Findings.add(edit self, first: Size, second: Size, rule_line: Int, kind: ClashKind) {
  proved require first < @deck.vehicles.size and second < @deck.vehicles.size
  proved require Clash {
    first: @deck.vehicles[first],
    second: @deck.vehicles[second],
    rule_line,
    kind,
  }.is_among(@deck.vehicles, @segregation)

  claim @extends(old self)
  claim has_pair(@clashes, @deck.vehicles[first], @deck.vehicles[second], rule_line)

  at = @positions.get_or_insert((first, second), @clashes.size)
  if at == @clashes.size {
    @clashes.push(Clash {
      first: @deck.vehicles[first],
      second: @deck.vehicles[second],
      rule_line,
      kind,
    })
  } else if rule_line < @clashes[at].rule_line {
    @clashes[at].rule_line = rule_line
    @clashes[at].kind = kind
  }
}

// Pairs that share a lane come first. Then they go lane by lane, from the exit.
pub fn Findings.in_order(take self) -> List<Clash> {
  claim is_permutation(result, (old self).clashes)
  claim every j in 0..result.size {
    every i in 0..j { places(result[i]) < places(result[j]) }
  }

  var clashes = take @clashes
  clashes.sort_by(clash => places(clash))
  clashes
}

// No two vehicles on a deck have the same lane and front, so this tells the pairs apart.
fn places(clash: Clash) -> (Bool, Size, Metres, Size, Metres) {
  Clash { first, second, .. } = clash
  (first.lane != second.lane, first.lane, first.front, second.lane, second.front)
}
