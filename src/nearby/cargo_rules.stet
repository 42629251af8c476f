// Arranges the rules with distances so that a vehicle searches once for each group that it has to
// keep away from, however many of its own groups and their rules say so.
import ../rulebook { Rule }
import ./areas { Index }
import ./layout { Layout, are_carriers }
import ./reach { Gaps, Reach }

// The rules that have the same first group and the same second. Vehicles that carry the first do
// the searching, and `avoided` is the second's index in `avoided_cargo`.
pub type CargoRuleSet { pub readonly rules: List<Rule>, avoided: Size, reach: Frozen<Reach> }
  claim every gaps: Gaps {
    @reach.takes_in(gaps) == any rule in @rules { is_broken(rule, gaps) }
  }

pub fn is_broken(rule: Rule, gaps: Gaps) -> Bool {
  rule.distances is some(needed) and gaps.fall_short_of(needed)
}

fn CargoRuleSet.new(rules: [Rule], avoided: Size) -> CargoRuleSet {
  claim result.rules == rules and result.avoided == avoided

  reach = Reach(rules.filter_map(rule => rule.distances))
  CargoRuleSet { rules: rules.list(), avoided, reach: Frozen.of(reach) }
}

// A group that some rule has second, and the vehicles that carry it.
pub data AvoidedCargo { group: Text, carriers: Index }

// `by_group` has each rule set under its first group.
pub type RulesByCargo {
  pub readonly rules: ProofOnly<List<Rule>>,
  pub readonly avoided_cargo: List<AvoidedCargo>,
  by_group: ByGroup,
}
  claim are_filed_right(@by_group, @rules, @avoided_cargo)
  claim every rule in @rules { has_rule(@by_group, rule) }

type ByGroup = Map<Text, List<CargoRuleSet>>

fn filed_under(by_group: ByGroup, group: Text) -> [CargoRuleSet] {
  from by_group

  by_group.get(group) else []
}

spec fn has_rule(by_group: ByGroup, rule: Rule) -> Bool {
  any rule_set in filed_under(by_group, rule.first) { rule_set.rules.has(rule) }
}

spec fn are_filed_right(by_group: ByGroup, rules: [Rule], avoided_cargo: [AvoidedCargo]) -> Bool {
  every group: Text {
    every rule_set in filed_under(by_group, group) {
      rule_set.avoided < avoided_cargo.size and every rule in rule_set.rules {
        rules.has(rule)
          and rule.first == group
          and rule.second == avoided_cargo[rule_set.avoided].group
      }
    }
  }
}

pub spec fn RulesByCargo.are_for(self, layout: Layout) -> Bool {
  every avoided in @avoided_cargo {
    are_carriers(avoided.carriers.footprints, avoided.group, layout.vehicles, layout.widths)
  }
}

pub fn RulesByCargo.new(rules: [Rule], layout: Layout) -> RulesByCargo {
  claim result.rules == rules and result.are_for(layout)

  var avoided_cargo = List<AvoidedCargo>(), by_group = ByGroup()
  by_second = rules.group_by(rule => rule.second).entry_list()
  for at, entry in by_second {
    invariant avoided_cargo.size == at and are_filed_right(by_group, rules, avoided_cargo)
    invariant every done in by_second[..at] {
      every rule in done.value { has_rule(by_group, rule) }
    }

    avoided_cargo.push(AvoidedCargo { group: entry.key, carriers: layout.index_of(entry.key) })
    file_rule_sets(edit by_group, entry.value, at)
  }

  RulesByCargo { rules: proof_only(rules), avoided_cargo, by_group }
}

fn file_rule_sets(edit by_group: ByGroup, rules: [Rule], avoided: Size) {
  claim every rule in rules { has_rule(by_group, rule) }
  claim only_adds(old by_group, by_group, rules, avoided)

  by_first = rules.group_by(rule => rule.first).entry_list()
  for at, entry in by_first {
    invariant only_adds(old by_group, by_group, rules, avoided)
    invariant every done in by_first[..at] {
      every rule in done.value { has_rule(by_group, rule) }
    }

    by_group.get_or_insert(entry.key, []).push(CargoRuleSet(entry.value, avoided))
  }
}

spec fn only_adds(before: ByGroup, after: ByGroup, rules: [Rule], avoided: Size) -> Bool {
  every group: Text {
    (every rule_set in filed_under(before, group) { filed_under(after, group).has(rule_set) })
      and every rule_set in filed_under(after, group) {
        filed_under(before, group).has(rule_set)
          or (rule_set.avoided == avoided
            and every rule in rule_set.rules { rules.has(rule) and rule.first == group })
      }
  }
}

pub spec fn rules_of(rule_sets: [read CargoRuleSet]) -> [Rule] {
  rule_sets.flat_map(rule_set => rule_set.rules)
}

// Returns the rule sets of all the load's groups, by the index of the cargo that they avoid.
pub fn RulesByCargo.of_load(self, load: [Text]) -> Map<Size, List<read CargoRuleSet>> {
  claim every avoided, rule_sets in result {
    avoided < @avoided_cargo.size and every rule in rules_of(rule_sets) {
      @rules.has(rule) and load.has(rule.first) and rule.second == @avoided_cargo[avoided].group
    }
  }

  claim every rule in @rules {
    if load.has(rule.first) {
      any _, rule_sets in result { rules_of(rule_sets).has(rule) }
    }
  }

  var by_avoided = Map<Size, List<read CargoRuleSet>>()
  for at, group in load {
    invariant every done in load[..at] {
      every rule_set in filed_under(@by_group, done) { is_gathered(by_avoided, rule_set) }
    }

    rule_sets = filed_under(@by_group, group)
    for seen, rule_set in rule_sets {
      invariant every done in load[..at] {
        every other in filed_under(@by_group, done) { is_gathered(by_avoided, other) }
      }

      invariant every other in rule_sets[..seen] { is_gathered(by_avoided, other) }

      by_avoided.get_or_insert(rule_set.avoided, []).push(rule_set)
    }
  }

  by_avoided
}

spec fn is_gathered(
  by_avoided: Map<Size, List<read CargoRuleSet>>,
  rule_set: CargoRuleSet,
) -> Bool {
  by_avoided.get(rule_set.avoided) is some(rule_sets) and rule_sets.has(rule_set)
}

pub spec fn is_reach_of(reach: Reach, rules: [Rule]) -> Bool {
  every gaps: Gaps {
    reach.takes_in(gaps) == any rule in rules { is_broken(rule, gaps) }
  }
}

// A load's rule sets often have the same reach, which can then be shared and not built again.
pub fn joint_reach(rule_sets: [read CargoRuleSet]) -> Frozen<Reach> {
  claim is_reach_of(result, rules_of(rule_sets))

  if rule_sets is [first, ..]
      and rule_sets[1..].all(rule_set => rule_set.reach.steps == first.reach.steps) {
    return first.reach
  }

  Frozen.of(Reach(rule_sets.flat_map(rule_set => rule_set.reach.steps[..])))
}

pub fn earliest_broken(rule_sets: [read CargoRuleSet], gaps: Gaps) -> read Rule? {
  claim if result is some(rule) { rules_of(rule_sets).has(rule) and is_broken(rule, gaps) }
  claim every rule in rules_of(rule_sets) {
    if is_broken(rule, gaps) { result is some(earliest) and earliest.line <= rule.line }
  }

  rule_sets.filter_map(rule_set => rule_set.earliest_broken(gaps)).min_by(rule => rule.line)
}

fn CargoRuleSet.earliest_broken(self, gaps: Gaps) -> read Rule? {
  claim if result is some(rule) { @rules.has(rule) and is_broken(rule, gaps) }
  claim every rule in @rules {
    if is_broken(rule, gaps) { result is some(earliest) and earliest.line <= rule.line }
  }

  var earliest: read Rule? = none
  for rule in @rules {
    if is_broken(rule, gaps) and (earliest is not some(other) or rule.line < other.line) {
      earliest = rule
    }
  }

  earliest
}
