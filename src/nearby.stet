// Finds the vehicles that break a rule with distances, without trying every two of them.
//
// It prepares two things. nearby/layout.stet gives each vehicle a footprint, which is the rectangle
// of deck that it takes up. nearby/cargo_rules.stet files each rule under one of its cargo groups,
// whose carriers then have to avoid the other group.
//
// The search narrows down from there, with one function for each step:
// 1. check_every_load gathers the vehicles that have the same load.
// 2. check_one_load looks up the groups that one such load has to avoid.
// 3. check_against_one_group joins the rules on avoiding one of those into a reach, which takes in
//    just the gaps that break some rule (nearby/reach.stet).
// 4. check_one_vehicle asks an index of that group's carriers for those that are within reach of
//    one vehicle (nearby/areas.stet).
// 5. add_pair adds one of those to the findings, with the earliest of the rules that it breaks.
import ./deck { Deck, Metres, Vehicle }
import ./distances { Shortfall, are_too_close, has_widths_for }
import ./findings { Findings }
import ./nearby/areas { Footprint, Index }
import ./nearby/cargo_rules {
  CargoRuleSet, RulesByCargo, earliest_broken, is_reach_of, joint_reach, rules_of,
}
import ./nearby/layout { Layout, gaps_between_areas, has_gaps, is_placed }
import ./nearby/reach { Reach }
import ./rulebook { Rule, Table }
import ./segregation { Clash, has_all, has_pair }

pub fn find_too_close(edit found: Findings, deck: Deck, segregation: Table) {
  proved require found.is_for(deck, segregation) and has_widths_for(segregation, deck.vehicles)
  claim found.extends(old found)
  claim every rule in segregation.rules {
    rule.distances is none or has_all(found.clashes, rule, deck.vehicles, segregation.lane_widths)
  }

  rules = segregation.rules.filter(rule => rule.distances is not none)
  if rules.is_empty() { return }

  layout = Layout(deck.vehicles, segregation.lane_widths)
  by_cargo = RulesByCargo(rules.map(rule => rarer_first(rule, layout)), layout)
  check_every_load(edit found, deck, layout, by_cargo)
}

// Turns a rule so that the group with fewer vehicles does the searching, which is quicker.
fn rarer_first(rule: Rule, layout: Layout) -> Rule {
  if (layout.count(rule.first), rule.first[..]) <= (layout.count(rule.second), rule.second[..]) {
    return rule
  }

  Rule { ..rule, first: rule.second, second: rule.first }
}

// Vehicles with the same load have the same groups to avoid, so those are only looked up once.
fn check_every_load(edit found: Findings, deck: Deck, layout: Layout, by_cargo: RulesByCargo) {
  proved require layout.vehicles == deck.vehicles and by_cargo.are_for(layout)
  proved require belong_together(found, layout, by_cargo.rules)
  claim found.extends(old found)
  claim every rule in by_cargo.rules {
    rule.distances is none or has_all(found.clashes, rule, layout.vehicles, layout.widths)
  }

  by_load = footprints_by_load(deck.vehicles, layout).entry_list()
  for at, entry in by_load {
    invariant found.extends(old found)
    invariant every done in by_load[..at] {
      every a in done.value { has_checked(found.clashes, layout, a, by_cargo.rules) }
    }

    check_one_load(edit found, layout, entry.key, entry.value, by_cargo)
  }

  prove every a in layout.footprints { has_checked(found.clashes, layout, a, by_cargo.rules) }
}

fn footprints_by_load(vehicles: [Vehicle], layout: Layout) -> Map<[Text], List<Footprint>> {
  proved require layout.vehicles == vehicles
  claim every load, footprints in result {
    every footprint in footprints {
      layout.footprints.has(footprint) and vehicles[footprint.id].load.value == load
    }
  }

  claim every footprint in layout.footprints {
    result.get(vehicles[footprint.id].load[..]) is some(footprints) and footprints.has(footprint)
  }

  var by_load = Map<[Text], List<Footprint>>()
  for footprint in layout.footprints {
    by_load.get_or_insert(vehicles[footprint.id].load[..], []).push(footprint)
  }

  by_load
}

// `footprints` are those of the vehicles that have this load.
fn check_one_load(
  edit found: Findings,
  layout: Layout,
  load: [Text],
  footprints: [Footprint],
  by_cargo: RulesByCargo,
) {
  proved require by_cargo.are_for(layout) and belong_together(found, layout, by_cargo.rules)
  proved require every a in footprints {
    is_placed(a, layout.vehicles, layout.widths) and layout.vehicles[a.id].load.value == load
  }

  claim found.extends(old found)
  claim every a in footprints { has_checked(found.clashes, layout, a, by_cargo.rules) }

  by_avoided = by_cargo.of_load(load)
  for avoided, rule_sets in by_avoided {
    invariant found.extends(old found)
    invariant every done, searched in by_avoided {
      _rest.has(done)
        or every a in footprints { has_checked(found.clashes, layout, a, rules_of(searched)) }
    }

    carriers = by_cargo.avoided_cargo[avoided].carriers
    check_against_one_group(edit found, layout, footprints, carriers, rule_sets)
  }
}

// `carriers` are the vehicles that carry the group.
fn check_against_one_group(
  edit found: Findings,
  layout: Layout,
  footprints: [Footprint],
  carriers: Index,
  rule_sets: [read CargoRuleSet],
) {
  spec rules = rules_of(rule_sets)
  proved require belong_together(found, layout, rules)
  proved require every a in footprints {
    is_placed(a, layout.vehicles, layout.widths)
      and every b in carriers.footprints { are_covered(layout, a, b, rules) }
  }

  claim found.extends(old found)
  claim every a in footprints {
    every b in carriers.footprints {
      every rule in rules { has_if_too_close(found.clashes, layout, a, b, rule) }
    }
  }

  reach = joint_reach(rule_sets)
  for at, footprint in footprints {
    invariant every a in footprints[..at] {
      every b in carriers.footprints {
        every rule in rules { has_if_too_close(found.clashes, layout, a, b, rule) }
      }
    }

    check_one_vehicle(edit found, layout, footprint, reach, carriers, rule_sets)
  }
}

fn check_one_vehicle(
  edit found: Findings,
  layout: Layout,
  a: Footprint,
  reach: Reach,
  carriers: Index,
  rule_sets: [read CargoRuleSet],
) {
  spec rules = rules_of(rule_sets)
  proved require belong_together(found, layout, rules)
  proved require is_placed(a, layout.vehicles, layout.widths) and is_reach_of(reach, rules)
  proved require every b in carriers.footprints { are_covered(layout, a, b, rules) }
  claim found.extends(old found)
  claim every b in carriers.footprints {
    every rule in rules { has_if_too_close(found.clashes, layout, a, b, rule) }
  }

  prove every b in carriers.footprints { has_gaps(layout, a, b) } by {
    gaps_between_areas(layout, a, b)
  }

  near = carriers.within(reach, a.area)
  for at, other in near {
    invariant every b in near[..at] {
      every rule in rules { has_if_too_close(found.clashes, layout, a, b, rule) }
    }

    if other.id != a.id { add_pair(edit found, layout, a, other, rule_sets) }
  }
}

fn add_pair(
  edit found: Findings,
  layout: Layout,
  a: Footprint,
  b: Footprint,
  rule_sets: [read CargoRuleSet],
) {
  spec rules = rules_of(rule_sets)
  proved require belong_together(found, layout, rules) and are_covered(layout, a, b, rules)

  // A search only brings up vehicles that are too close, so a sound deck has no pairs to judge.
  proved require any rule in rules { is_too_close(layout, a, b, rule) }

  claim found.extends(old found)
  claim every rule in rules { has_if_too_close(found.clashes, layout, a, b, rule) }

  proof gaps_between_areas(layout, a, b)
  gaps = a.area.gaps_to(b.area)
  rule = earliest_broken(rule_sets, gaps) else panic("the pair breaks a rule")
  shortfall = Shortfall {
    along: Metres.units(Int(gaps.along)),
    across: Metres.units(Int(gaps.across)),
    needed: rule.distances else panic("only rules with distances were kept"),
  }

  found.add(min(a.id, b.id), max(a.id, b.id), rule.line, :too_close(shortfall))
}

// True if the findings are about this layout, and each rule is in their table, either way round.
spec fn belong_together(found: Findings, layout: Layout, rules: [Rule]) -> Bool {
  found.deck.vehicles == layout.vehicles
    and found.segregation.lane_widths == layout.widths
    and every rule in rules {
      any written in found.segregation.rules {
        written.names(rule.first, rule.second)
          and written.line == rule.line
          and written.distances == rule.distances
      }
    }
}

// True if both footprints are those of vehicles, whose loads all of the rules are about.
spec fn are_covered(layout: Layout, a: Footprint, b: Footprint, rules: [Rule]) -> Bool {
  is_placed(a, layout.vehicles, layout.widths)
    and is_placed(b, layout.vehicles, layout.widths)
    and every rule in rules {
      rule.covers(layout.vehicles[a.id].load, layout.vehicles[b.id].load)
    }
}

spec fn is_too_close(layout: Layout, a: Footprint, b: Footprint, rule: Rule) -> Bool {
  a.id != b.id
    and a.id < layout.vehicles.size
    and b.id < layout.vehicles.size
    and are_too_close(layout.vehicles[a.id], layout.vehicles[b.id], rule, layout.widths)
}

spec fn has_if_too_close(
  clashes: [Clash],
  layout: Layout,
  a: Footprint,
  b: Footprint,
  rule: Rule,
) -> Bool {
  if not is_too_close(layout, a, b, rule) { return true }
  has_pair(clashes, layout.vehicles[min(a.id, b.id)], layout.vehicles[max(a.id, b.id)], rule.line)
}

// True if `a` is listed with each that it's too close to, by a rule whose first group it has.
spec fn has_checked(clashes: [Clash], layout: Layout, a: Footprint, rules: [Rule]) -> Bool {
  every rule in rules {
    every b in layout.footprints {
      if a.id < layout.vehicles.size
          and layout.vehicles[a.id].load.has(rule.first)
          and layout.vehicles[b.id].load.has(rule.second) {
        has_if_too_close(clashes, layout, a, b, rule)
      }
    }
  }
}
