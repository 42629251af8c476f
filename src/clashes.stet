// Finds every forbidden pair on a deck, by both kinds of rule.
import ./deck { Deck }
import ./distances { has_widths_for }
import ./nearby
import ./neighbors { find_neighbors }
import ./rulebook { Table }
import ./segregation { Clash, has_all, has_no_pair_twice }

// Lists each pair that breaks any rule once. Those that share a lane come first.
pub fn find_clashes(deck: Deck, segregation: Table) -> List<Clash> {
  proved require has_widths_for(segregation, deck.vehicles)
  claim every clash in result { clash.is_earliest_among(deck.vehicles, segregation) }
  claim every rule in segregation.rules {
    has_all(result, rule, deck.vehicles, segregation.lane_widths)
  }

  claim has_no_pair_twice(result)

  kept = earliest_of_each_pair(find_by_any_rule(deck, segregation))
  prove every clash in kept { clash.is_among(deck.vehicles, segregation) }
  kept
}

fn find_by_any_rule(deck: Deck, segregation: Table) -> List<Clash> {
  proved require has_widths_for(segregation, deck.vehicles)
  claim every clash in result { clash.is_among(deck.vehicles, segregation) }
  claim every rule in segregation.rules {
    has_all(result, rule, deck.vehicles, segregation.lane_widths)
  }

  find_neighbors(deck, segregation) + find_too_close(deck, segregation)
}

fn earliest_of_each_pair(take clashes: List<Clash>) -> List<Clash> {
  claim every clash in result { (old clashes).has(clash) }
  claim every clash in old clashes {
    any kept in result {
      kept.places() == clash.places() and kept.rule_line <= clash.rule_line
    }
  }

  claim every j in 0..result.size {
    every i in 0..j { result[i].places() < result[j].places() }
  }

  clashes.sort_by(clash => (clash.places(), clash.rule_line))
  proof first_of_each_is_earliest(clashes)
  clashes.dedup_by(clash => clash.places())
  clashes
}

proof fn first_of_each_is_earliest(clashes: [Clash]) {
  require every j in 0..clashes.size {
    every i in 0..j {
      (clashes[i].places(), clashes[i].rule_line) <= (clashes[j].places(), clashes[j].rule_line)
    }
  }

  spec firsts = clashes.deduped_by(clash => clash.places())
  claim every clash in firsts { clashes.has(clash) }
  claim every clash in clashes {
    any kept in firsts {
      kept.places() == clash.places() and kept.rule_line <= clash.rule_line
    }
  }

  claim every j in 0..firsts.size {
    every i in 0..j { firsts[i].places() < firsts[j].places() }
  }

  if clashes.size > 0 { first_of_each_is_earliest(clashes[..clashes.size - 1]) }
}

fn find_too_close(deck: Deck, segregation: Table) -> List<Clash> {
  proved require has_widths_for(segregation, deck.vehicles)
  claim every clash in result { clash.is_among(deck.vehicles, segregation) }
  claim every rule in segregation.rules {
    rule.distances is none or has_all(result, rule, deck.vehicles, segregation.lane_widths)
  }

  nearby.find_too_close(deck, segregation).map(pair => Clash {
    first: deck.vehicles[pair.first],
    second: deck.vehicles[pair.second],
    rule_line: pair.rule_line,
    breach: :too_close(pair.shortfall),
  })
}
