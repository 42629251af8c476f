// Finds every forbidden pair on a deck, by both kinds of rule.
import ./deck { Deck, Vehicle }
import ./distances { has_widths_for }
import ./findings { Findings }
import ./nearby { find_too_close }
import ./neighbors { find_neighbors }
import ./rulebook { Table }
import ./segregation { Clash, has_all, has_no_pair_twice }

// Lists each pair that breaks any rule once. Those that share a lane come first.
pub fn find_clashes(deck: Deck, segregation: Table) -> List<Clash> {
  proved require has_widths_for(segregation, deck.vehicles)
  claim every clash in result { clash.is_earliest_among(deck.vehicles, segregation) }
  claim every rule in segregation.rules {
    has_all(result, rule, deck.vehicles, segregation.lane_widths)
  }

  claim has_no_pair_twice(result)

  var found = Findings(deck, segregation)
  find_neighbors(edit found, deck, segregation)
  find_too_close(edit found, deck, segregation)
  clashes = found.in_order()
  proof each_cites_its_earliest_rule(clashes, deck.vehicles, segregation)
  clashes
}

// A complete list has each pair for its earliest rule, so that's the one if it has the pair once.
proof fn each_cites_its_earliest_rule(clashes: [Clash], vehicles: [Vehicle], segregation: Table) {
  require every clash in clashes { clash.is_among(vehicles, segregation) }
  require has_no_pair_twice(clashes)
  require every rule in segregation.rules {
    has_all(clashes, rule, vehicles, segregation.lane_widths)
  }

  claim every clash in clashes { clash.is_earliest_among(vehicles, segregation) }
}
