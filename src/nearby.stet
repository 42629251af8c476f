// Finds the vehicles that break a rule with distances.
import ./aims { Aim, Aims, earliest_broken, is_reach_of, joint_reach, rules_of }
import ./areas { Index, Item }
import ./deck { Deck, Length, Metres, Vehicle }
import ./distances { Shortfall, are_too_close, gap_across, gap_along, has_widths_for }
import ./layout { Layout, is_placed, widths_between }
import ./reach { Reach }
import ./rulebook { Rule, Table }

// `first` and `second` are indexes into a deck's vehicles.
pub data TooClose { first: Size, second: Size, rule_line: Int, shortfall: Shortfall }

// True if the pair breaks the rule, and by just the gaps that it gives.
pub spec fn TooClose.breaks(self, rule: Rule, vehicles: [Vehicle], widths: [Length]) -> Bool {
  @first < @second < vehicles.size
    and are_too_close(vehicles[@first], vehicles[@second], rule, widths)
    and @rule_line == rule.line
    and rule.distances == @shortfall.needed
    and @shortfall.along.units == gap_along(vehicles[@first], vehicles[@second])
    and @shortfall.across.units == gap_across(vehicles[@first], vehicles[@second], widths)
}

// True if the two vehicles are listed for that line or an earlier one.
pub spec fn is_listed(pairs: [TooClose], a: Int, b: Int, line: Int) -> Bool {
  any pair in pairs {
    pair.first == min(a, b) and pair.second == max(a, b) and pair.rule_line <= line
  }
}

pub spec fn lists_all(
  pairs: [TooClose],
  rule: Rule,
  vehicles: [Vehicle],
  widths: [Length],
) -> Bool {
  every j in 0..vehicles.size {
    every i in 0..j {
      if are_too_close(vehicles[i], vehicles[j], rule, widths) { is_listed(pairs, i, j, rule.line) }
    }
  }
}

// Keeps just the earliest rule that each pair has been found to break. `places` says where two
// vehicles are in `pairs`.
type Findings { pairs: List<TooClose>, places: Map<(Size, Size), Size> }
  claim every at, pair in @pairs { @places.get((pair.first, pair.second)) == at }
  claim every ids, at in @places {
    at < @pairs.size and (@pairs[at].first, @pairs[at].second) == ids
  }

fn Findings.new() -> Findings { Findings { pairs: [], places: Map() } }

fn Findings.add_all(edit self, pairs: [TooClose]) {
  claim every pair in @pairs { (old @pairs).has(pair) or pairs.has(pair) }
  claim every pair in old @pairs { has_as_early(@pairs, pair) }
  claim every pair in pairs { has_as_early(@pairs, pair) }

  for pair in pairs {
    if @places.get((pair.first, pair.second)) is some(at) {
      if pair.rule_line < @pairs[at].rule_line { @pairs[at] = pair }
    } else {
      @places[(pair.first, pair.second)] = @pairs.size
      @pairs.push(pair)
    }
  }
}

spec fn has_as_early(pairs: [TooClose], pair: TooClose) -> Bool {
  any kept in pairs {
    kept.first == pair.first and kept.second == pair.second and kept.rule_line <= pair.rule_line
  }
}

spec fn has_no_pair_twice(pairs: [TooClose]) -> Bool {
  every j in 0..pairs.size {
    every i in 0..j {
      pairs[i].first != pairs[j].first or pairs[i].second != pairs[j].second
    }
  }
}

pub fn find_too_close(deck: Deck, segregation: Table) -> List<TooClose> {
  proved require has_widths_for(segregation, deck.vehicles)
  spec widths = segregation.lane_widths
  claim every pair in result {
    any rule in segregation.rules { pair.breaks(rule, deck.vehicles, widths) }
  }

  claim every rule in segregation.rules { lists_all(result, rule, deck.vehicles, widths) }

  // However many rules a pair breaks, it takes the memory of one.
  claim has_no_pair_twice(result)

  rules = segregation.rules.filter(rule => rule.distances is not none)
  if rules.is_empty() { return [] }

  layout = Layout(deck.vehicles, segregation.lane_widths)
  find_for_each_load(deck, layout, Aims(rules.map(rule => rarer_first(rule, layout)), layout))
}

// Turns a rule so that the group with fewer vehicles does the searching, which is quicker.
fn rarer_first(rule: Rule, layout: Layout) -> Rule {
  if (layout.count(rule.first), rule.first[..]) <= (layout.count(rule.second), rule.second[..]) {
    return rule
  }

  Rule { ..rule, first: rule.second, second: rule.first }
}

// Vehicles with the same load have the same aims, so those are only gathered once.
fn find_for_each_load(deck: Deck, layout: Layout, all: Aims) -> List<TooClose> {
  proved require layout.vehicles == deck.vehicles and all.are_for(layout)
  claim are_real(result, layout, all.rules) and has_no_pair_twice(result)
  claim every rule in all.rules { lists_all(result, rule, layout.vehicles, layout.widths) }

  var found = Findings()
  by_load = items_by_load(deck.vehicles, layout).entry_list()
  for at, entry in by_load {
    invariant are_real(found.pairs, layout, all.rules)
    invariant every done in by_load[..at] {
      every a in done.value { has_searched(found.pairs, layout, a, all.rules) }
    }

    search_from(edit found, layout, entry.key, entry.value, all)
  }

  prove every a in layout.items { has_searched(found.pairs, layout, a, all.rules) }
  take found.pairs
}

fn items_by_load(vehicles: [Vehicle], layout: Layout) -> Map<[Text], List<Item>> {
  proved require layout.vehicles == vehicles
  claim every load, items in result {
    every item in items {
      layout.items.has(item) and vehicles[item.id].load.value == load
    }
  }

  claim every item in layout.items {
    result.get(vehicles[item.id].load[..]) is some(items) and items.has(item)
  }

  var by_load = Map<[Text], List<Item>>()
  for item in layout.items {
    by_load.get_or_insert(vehicles[item.id].load[..], []).push(item)
  }

  by_load
}

spec fn are_real(pairs: [TooClose], layout: Layout, rules: [Rule]) -> Bool {
  every pair in pairs {
    any rule in rules { pair.breaks(rule, layout.vehicles, layout.widths) }
  }
}

// True if each breach is listed in which `a` has the rule's first group.
spec fn has_searched(pairs: [TooClose], layout: Layout, a: Item, rules: [Rule]) -> Bool {
  every rule in rules {
    every b in layout.items {
      if is_breach(layout, a, b, rule)
          and layout.vehicles[a.id].load.has(rule.first)
          and layout.vehicles[b.id].load.has(rule.second) {
        is_listed(pairs, a.id, b.id, rule.line)
      }
    }
  }
}

fn search_from(edit found: Findings, layout: Layout, load: [Text], items: [Item], all: Aims) {
  proved require all.are_for(layout) and are_real(found.pairs, layout, all.rules)
  proved require every a in items {
    is_placed(a, layout.vehicles, layout.widths) and layout.vehicles[a.id].load.value == load
  }

  claim are_real(found.pairs, layout, all.rules)
  claim every pair in old found.pairs { has_as_early(found.pairs, pair) }
  claim every a in items { has_searched(found.pairs, layout, a, all.rules) }

  by_target = all.of_load(load)
  for target, aims in by_target {
    invariant are_real(found.pairs, layout, all.rules)
    invariant every pair in old found.pairs { has_as_early(found.pairs, pair) }
    invariant every done, searched in by_target {
      _rest.has(done)
        or every a in items { has_searched(found.pairs, layout, a, rules_of(searched)) }
    }

    found.add_all(search(layout, items, all.targets[target].carriers, aims))
  }
}

// True if both items are vehicles, whose loads all of the rules are about.
spec fn are_covered(layout: Layout, a: Item, b: Item, rules: [Rule]) -> Bool {
  is_placed(a, layout.vehicles, layout.widths)
    and is_placed(b, layout.vehicles, layout.widths)
    and every rule in rules {
      rule.covers(layout.vehicles[a.id].load, layout.vehicles[b.id].load)
    }
}

spec fn is_breach(layout: Layout, a: Item, b: Item, rule: Rule) -> Bool {
  a.id != b.id
    and a.id < layout.vehicles.size
    and b.id < layout.vehicles.size
    and are_too_close(layout.vehicles[a.id], layout.vehicles[b.id], rule, layout.widths)
}

fn search(layout: Layout, items: [Item], others: Index, aims: [read Aim]) -> List<TooClose> {
  spec rules = rules_of(aims)
  proved require every a in items {
    is_placed(a, layout.vehicles, layout.widths)
      and every b in others.items { are_covered(layout, a, b, rules) }
  }

  claim every pair in result {
    any rule in rules { pair.breaks(rule, layout.vehicles, layout.widths) }
  }

  claim every a in items {
    every b in others.items {
      every rule in rules {
        if is_breach(layout, a, b, rule) { is_listed(result, a.id, b.id, rule.line) }
      }
    }
  }

  reach = joint_reach(aims)
  var found = List<TooClose>()
  for item in items { found += search_around(layout, item, reach, others, aims) }
  found
}

fn search_around(
  layout: Layout,
  a: Item,
  reach: Reach,
  others: Index,
  aims: [read Aim],
) -> List<TooClose> {
  spec rules = rules_of(aims)
  proved require is_placed(a, layout.vehicles, layout.widths) and is_reach_of(reach, rules)
  proved require every b in others.items { are_covered(layout, a, b, rules) }
  claim every pair in result {
    any rule in rules { pair.breaks(rule, layout.vehicles, layout.widths) }
  }

  claim every b in others.items {
    every rule in rules {
      if is_breach(layout, a, b, rule) { is_listed(result, a.id, b.id, rule.line) }
    }
  }

  prove every b in others.items { has_gaps(layout, a, b) } by { gaps_between_areas(layout, a, b) }

  var found = List<TooClose>()
  near = others.within(reach, a.area)
  for at, other in near {
    invariant every b in near[..at] {
      every rule in rules {
        if is_breach(layout, a, b, rule) { is_listed(found, a.id, b.id, rule.line) }
      }
    }

    if other.id != a.id { found.push(earliest_breach(layout, a, other, aims)) }
  }

  found
}

fn earliest_breach(layout: Layout, a: Item, b: Item, aims: [read Aim]) -> TooClose {
  spec rules = rules_of(aims)
  proved require are_covered(layout, a, b, rules)

  // A search only brings up vehicles that are too close, so a sound deck has no pairs to judge.
  proved require any rule in rules { is_breach(layout, a, b, rule) }

  claim result.first == min(a.id, b.id) and result.second == max(a.id, b.id)
  claim any rule in rules { result.breaks(rule, layout.vehicles, layout.widths) }
  claim every rule in rules {
    if is_breach(layout, a, b, rule) { result.rule_line <= rule.line }
  }

  gaps = a.area.gaps_to(b.area)
  rule = earliest_broken(aims, gaps) else panic("the pair breaks a rule")
  TooClose {
    first: min(a.id, b.id),
    second: max(a.id, b.id),
    rule_line: rule.line,
    shortfall: Shortfall {
      along: Metres.units(Int(gaps.along)),
      across: Metres.units(Int(gaps.across)),
      needed: rule.distances else panic("only rules with distances were kept"),
    },
  }
}

// True if the two areas are as far apart as their vehicles.
spec fn has_gaps(layout: Layout, a: Item, b: Item) -> Bool {
  gaps = a.area.gaps_to(b.area)
  a.id < layout.vehicles.size
    and b.id < layout.vehicles.size
    and gaps.along == gap_along(layout.vehicles[a.id], layout.vehicles[b.id])
    and gaps.across == gap_across(layout.vehicles[a.id], layout.vehicles[b.id], layout.widths)
}

proof fn gaps_between_areas(layout: Layout, a: Item, b: Item) {
  require is_placed(a, layout.vehicles, layout.widths), is_placed(b, layout.vehicles, layout.widths)
  claim has_gaps(layout, a, b)

  low = min(layout.vehicles[a.id].lane, layout.vehicles[b.id].lane)
  high = max(layout.vehicles[a.id].lane, layout.vehicles[b.id].lane)
  if low < high { widths_between(low + 1, high, layout.widths) }
}
