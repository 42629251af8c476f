// Arranges the rules with distances so that a vehicle searches once for each group that it has to
// keep away from, however many of its own groups and their rules say so.
import ./areas { Index }
import ./layout { Layout, are_carriers }
import ./reach { Gaps, Reach }
import ./rulebook { Rule }

// The rules that have the same first group and the same second. Vehicles that carry the first do
// the searching, and `target` is the second's place in the list of targets.
pub type Aim { pub readonly rules: List<Rule>, target: Size, reach: Frozen<Reach> }
  claim every gaps: Gaps {
    @reach.takes_in(gaps) == any rule in @rules { is_broken(rule, gaps) }
  }

pub fn is_broken(rule: Rule, gaps: Gaps) -> Bool {
  rule.distances is some(needed) and gaps.fall_short_of(needed)
}

fn Aim.new(rules: [Rule], target: Size) -> Aim {
  claim result.rules == rules and result.target == target

  reach = Reach(rules.filter_map(rule => rule.distances))
  Aim { rules: rules.list(), target, reach: Frozen.of(reach) }
}

pub data Target { group: Text, carriers: Index }

// `by_group` has each aim under its first group.
pub type Aims {
  pub readonly rules: ProofOnly<List<Rule>>,
  pub readonly targets: List<Target>,
  by_group: ByGroup,
}
  claim are_filed_right(@by_group, @rules, @targets)
  claim every rule in @rules { has_rule(@by_group, rule) }

type ByGroup = Map<Text, List<Aim>>

fn filed_under(by_group: ByGroup, group: Text) -> [Aim] {
  from by_group

  by_group.get(group) else []
}

spec fn has_rule(by_group: ByGroup, rule: Rule) -> Bool {
  any aim in filed_under(by_group, rule.first) { aim.rules.has(rule) }
}

spec fn are_filed_right(by_group: ByGroup, rules: [Rule], targets: [Target]) -> Bool {
  every group: Text {
    every aim in filed_under(by_group, group) {
      aim.target < targets.size and every rule in aim.rules {
        rules.has(rule) and rule.first == group and rule.second == targets[aim.target].group
      }
    }
  }
}

pub spec fn Aims.are_for(self, layout: Layout) -> Bool {
  every target in @targets {
    are_carriers(target.carriers.items, target.group, layout.vehicles, layout.widths)
  }
}

pub fn Aims.new(rules: [Rule], layout: Layout) -> Aims {
  claim result.rules == rules and result.are_for(layout)

  var targets = List<Target>(), by_group = ByGroup()
  by_second = rules.group_by(rule => rule.second).entry_list()
  for at, entry in by_second {
    invariant targets.size == at and are_filed_right(by_group, rules, targets)
    invariant every done in by_second[..at] {
      every rule in done.value { has_rule(by_group, rule) }
    }

    targets.push(Target { group: entry.key, carriers: layout.index_of(entry.key) })
    file_aims(edit by_group, entry.value, at)
  }

  Aims { rules: proof_only(rules), targets, by_group }
}

fn file_aims(edit by_group: ByGroup, rules: [Rule], target: Size) {
  claim every rule in rules { has_rule(by_group, rule) }
  claim only_adds(old by_group, by_group, rules, target)

  by_first = rules.group_by(rule => rule.first).entry_list()
  for at, entry in by_first {
    invariant only_adds(old by_group, by_group, rules, target)
    invariant every done in by_first[..at] {
      every rule in done.value { has_rule(by_group, rule) }
    }

    by_group.get_or_insert(entry.key, []).push(Aim(entry.value, target))
  }
}

spec fn only_adds(before: ByGroup, after: ByGroup, rules: [Rule], target: Size) -> Bool {
  every group: Text {
    (every aim in filed_under(before, group) { filed_under(after, group).has(aim) })
      and every aim in filed_under(after, group) {
        filed_under(before, group).has(aim)
          or (aim.target == target
            and every rule in aim.rules { rules.has(rule) and rule.first == group })
      }
  }
}

pub spec fn rules_of(aims: [read Aim]) -> [Rule] { aims.flat_map(aim => aim.rules) }

// Returns the aims of all the load's groups, by target.
pub fn Aims.of_load(self, load: [Text]) -> Map<Size, List<read Aim>> {
  claim every target, aims in result {
    target < @targets.size and every rule in rules_of(aims) {
      @rules.has(rule) and load.has(rule.first) and rule.second == @targets[target].group
    }
  }

  claim every rule in @rules {
    if load.has(rule.first) {
      any _, aims in result { rules_of(aims).has(rule) }
    }
  }

  var by_target = Map<Size, List<read Aim>>()
  for at, group in load {
    invariant every done in load[..at] {
      every aim in filed_under(@by_group, done) { is_gathered(by_target, aim) }
    }

    aims = filed_under(@by_group, group)
    for seen, aim in aims {
      invariant every done in load[..at] {
        every other in filed_under(@by_group, done) { is_gathered(by_target, other) }
      }

      invariant every other in aims[..seen] { is_gathered(by_target, other) }

      by_target.get_or_insert(aim.target, []).push(aim)
    }
  }

  by_target
}

spec fn is_gathered(by_target: Map<Size, List<read Aim>>, aim: Aim) -> Bool {
  by_target.get(aim.target) is some(aims) and aims.has(aim)
}

pub spec fn is_reach_of(reach: Reach, rules: [Rule]) -> Bool {
  every gaps: Gaps {
    reach.takes_in(gaps) == any rule in rules { is_broken(rule, gaps) }
  }
}

pub fn joint_reach(aims: [read Aim]) -> Frozen<Reach> {
  claim is_reach_of(result, rules_of(aims))

  if aims is [first, ..] and aims[1..].all(aim => aim.reach.steps == first.reach.steps) {
    return first.reach
  }

  Frozen.of(Reach(aims.flat_map(aim => aim.reach.steps[..])))
}

pub fn earliest_broken(aims: [read Aim], gaps: Gaps) -> read Rule? {
  claim if result is some(rule) { rules_of(aims).has(rule) and is_broken(rule, gaps) }
  claim every rule in rules_of(aims) {
    if is_broken(rule, gaps) { result is some(earliest) and earliest.line <= rule.line }
  }

  aims.filter_map(aim => aim.earliest_broken(gaps)).min_by(rule => rule.line)
}

fn Aim.earliest_broken(self, gaps: Gaps) -> read Rule? {
  claim if result is some(rule) { @rules.has(rule) and is_broken(rule, gaps) }
  claim every rule in @rules {
    if is_broken(rule, gaps) { result is some(earliest) and earliest.line <= rule.line }
  }

  var earliest: read Rule? = none
  for rule in @rules {
    if is_broken(rule, gaps) and (earliest is not some(other) or rule.line < other.line) {
      earliest = rule
    }
  }

  earliest
}
