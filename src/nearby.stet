// Finds the vehicles that break a rule with distances.
import ./aims { Aim, Aims, earliest_broken, is_reach_of, joint_reach, rules_of }
import ./areas { Index, Item }
import ./deck { Deck, Metres, Vehicle }
import ./distances { Shortfall, are_too_close, gap_across, gap_along, has_widths_for }
import ./findings { Findings }
import ./layout { Layout, is_placed, widths_between }
import ./reach { Reach }
import ./rulebook { Rule, Table }
import ./segregation { Clash, has_all, has_pair }

pub fn find_too_close(edit found: Findings, deck: Deck, segregation: Table) {
  proved require found.is_for(deck, segregation) and has_widths_for(segregation, deck.vehicles)
  claim found.extends(old found)
  claim every rule in segregation.rules {
    rule.distances is none or has_all(found.clashes, rule, deck.vehicles, segregation.lane_widths)
  }

  rules = segregation.rules.filter(rule => rule.distances is not none)
  if rules.is_empty() { return }

  layout = Layout(deck.vehicles, segregation.lane_widths)
  all = Aims(rules.map(rule => rarer_first(rule, layout)), layout)
  find_for_each_load(edit found, deck, layout, all)
}

// True if the findings are about this layout, and each rule is in their table, either way round.
spec fn belong_together(found: Findings, layout: Layout, rules: [Rule]) -> Bool {
  found.deck.vehicles == layout.vehicles
    and found.segregation.lane_widths == layout.widths
    and every rule in rules {
      any written in found.segregation.rules {
        written.names(rule.first, rule.second)
          and written.line == rule.line
          and written.distances == rule.distances
      }
    }
}

// Turns a rule so that the group with fewer vehicles does the searching, which is quicker.
fn rarer_first(rule: Rule, layout: Layout) -> Rule {
  if (layout.count(rule.first), rule.first[..]) <= (layout.count(rule.second), rule.second[..]) {
    return rule
  }

  Rule { ..rule, first: rule.second, second: rule.first }
}

// Vehicles with the same load have the same aims, so those are only gathered once.
fn find_for_each_load(edit found: Findings, deck: Deck, layout: Layout, all: Aims) {
  proved require layout.vehicles == deck.vehicles and all.are_for(layout)
  proved require belong_together(found, layout, all.rules)
  claim found.extends(old found)
  claim every rule in all.rules {
    rule.distances is none or has_all(found.clashes, rule, layout.vehicles, layout.widths)
  }

  by_load = items_by_load(deck.vehicles, layout).entry_list()
  for at, entry in by_load {
    invariant found.extends(old found)
    invariant every done in by_load[..at] {
      every a in done.value { has_searched(found.clashes, layout, a, all.rules) }
    }

    search_from(edit found, layout, entry.key, entry.value, all)
  }

  prove every a in layout.items { has_searched(found.clashes, layout, a, all.rules) }
}

fn items_by_load(vehicles: [Vehicle], layout: Layout) -> Map<[Text], List<Item>> {
  proved require layout.vehicles == vehicles
  claim every load, items in result {
    every item in items {
      layout.items.has(item) and vehicles[item.id].load.value == load
    }
  }

  claim every item in layout.items {
    result.get(vehicles[item.id].load[..]) is some(items) and items.has(item)
  }

  var by_load = Map<[Text], List<Item>>()
  for item in layout.items {
    by_load.get_or_insert(vehicles[item.id].load[..], []).push(item)
  }

  by_load
}

// True if each breach is listed in which `a` has the rule's first group.
spec fn has_searched(clashes: [Clash], layout: Layout, a: Item, rules: [Rule]) -> Bool {
  every rule in rules {
    every b in layout.items {
      if a.id < layout.vehicles.size
          and layout.vehicles[a.id].load.has(rule.first)
          and layout.vehicles[b.id].load.has(rule.second) {
        has_if_too_close(clashes, layout, a, b, rule)
      }
    }
  }
}

spec fn has_if_too_close(clashes: [Clash], layout: Layout, a: Item, b: Item, rule: Rule) -> Bool {
  if not is_breach(layout, a, b, rule) { return true }
  has_pair(clashes, layout.vehicles[min(a.id, b.id)], layout.vehicles[max(a.id, b.id)], rule.line)
}

fn search_from(edit found: Findings, layout: Layout, load: [Text], items: [Item], all: Aims) {
  proved require all.are_for(layout) and belong_together(found, layout, all.rules)
  proved require every a in items {
    is_placed(a, layout.vehicles, layout.widths) and layout.vehicles[a.id].load.value == load
  }

  claim found.extends(old found)
  claim every a in items { has_searched(found.clashes, layout, a, all.rules) }

  by_target = all.of_load(load)
  for target, aims in by_target {
    invariant found.extends(old found)
    invariant every done, searched in by_target {
      _rest.has(done)
        or every a in items { has_searched(found.clashes, layout, a, rules_of(searched)) }
    }

    search(edit found, layout, items, all.targets[target].carriers, aims)
  }
}

// True if both items are vehicles, whose loads all of the rules are about.
spec fn are_covered(layout: Layout, a: Item, b: Item, rules: [Rule]) -> Bool {
  is_placed(a, layout.vehicles, layout.widths)
    and is_placed(b, layout.vehicles, layout.widths)
    and every rule in rules {
      rule.covers(layout.vehicles[a.id].load, layout.vehicles[b.id].load)
    }
}

spec fn is_breach(layout: Layout, a: Item, b: Item, rule: Rule) -> Bool {
  a.id != b.id
    and a.id < layout.vehicles.size
    and b.id < layout.vehicles.size
    and are_too_close(layout.vehicles[a.id], layout.vehicles[b.id], rule, layout.widths)
}

fn search(edit found: Findings, layout: Layout, items: [Item], others: Index, aims: [read Aim]) {
  spec rules = rules_of(aims)
  proved require belong_together(found, layout, rules)
  proved require every a in items {
    is_placed(a, layout.vehicles, layout.widths)
      and every b in others.items { are_covered(layout, a, b, rules) }
  }

  claim found.extends(old found)
  claim every a in items {
    every b in others.items {
      every rule in rules { has_if_too_close(found.clashes, layout, a, b, rule) }
    }
  }

  reach = joint_reach(aims)
  for at, item in items {
    invariant found.extends(old found)
    invariant every a in items[..at] {
      every b in others.items {
        every rule in rules { has_if_too_close(found.clashes, layout, a, b, rule) }
      }
    }

    search_around(edit found, layout, item, reach, others, aims)
  }
}

fn search_around(
  edit found: Findings,
  layout: Layout,
  a: Item,
  reach: Reach,
  others: Index,
  aims: [read Aim],
) {
  spec rules = rules_of(aims)
  proved require belong_together(found, layout, rules)
  proved require is_placed(a, layout.vehicles, layout.widths) and is_reach_of(reach, rules)
  proved require every b in others.items { are_covered(layout, a, b, rules) }
  claim found.extends(old found)
  claim every b in others.items {
    every rule in rules { has_if_too_close(found.clashes, layout, a, b, rule) }
  }

  prove every b in others.items { has_gaps(layout, a, b) } by { gaps_between_areas(layout, a, b) }

  near = others.within(reach, a.area)
  for at, other in near {
    invariant found.extends(old found)
    invariant every b in near[..at] {
      every rule in rules { has_if_too_close(found.clashes, layout, a, b, rule) }
    }

    if other.id != a.id { add_pair(edit found, layout, a, other, aims) }
  }
}

fn add_pair(edit found: Findings, layout: Layout, a: Item, b: Item, aims: [read Aim]) {
  spec rules = rules_of(aims)
  proved require belong_together(found, layout, rules) and are_covered(layout, a, b, rules)

  // A search only brings up vehicles that are too close, so a sound deck has no pairs to judge.
  proved require any rule in rules { is_breach(layout, a, b, rule) }

  claim found.extends(old found)
  claim every rule in rules { has_if_too_close(found.clashes, layout, a, b, rule) }

  proof gaps_between_areas(layout, a, b)
  gaps = a.area.gaps_to(b.area)
  rule = earliest_broken(aims, gaps) else panic("the pair breaks a rule")
  prove is_breach(layout, a, b, rule)
  shortfall = Shortfall {
    along: Metres.units(Int(gaps.along)),
    across: Metres.units(Int(gaps.across)),
    needed: rule.distances else panic("only rules with distances were kept"),
  }

  found.add(min(a.id, b.id), max(a.id, b.id), rule.line, :too_close(shortfall))
}

// True if the two areas are as far apart as their vehicles.
spec fn has_gaps(layout: Layout, a: Item, b: Item) -> Bool {
  gaps = a.area.gaps_to(b.area)
  a.id < layout.vehicles.size
    and b.id < layout.vehicles.size
    and gaps.along == gap_along(layout.vehicles[a.id], layout.vehicles[b.id])
    and gaps.across == gap_across(layout.vehicles[a.id], layout.vehicles[b.id], layout.widths)
}

proof fn gaps_between_areas(layout: Layout, a: Item, b: Item) {
  require is_placed(a, layout.vehicles, layout.widths), is_placed(b, layout.vehicles, layout.widths)
  claim has_gaps(layout, a, b)

  low = min(layout.vehicles[a.id].lane, layout.vehicles[b.id].lane)
  high = max(layout.vehicles[a.id].lane, layout.vehicles[b.id].lane)
  if low < high { widths_between(low + 1, high, layout.widths) }
}
