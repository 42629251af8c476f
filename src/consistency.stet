// Checks that a Draft's lines agree with each other, before its plan is judged. Each kind of
// mistake has a module in consistency/, which says what it is and finds it.
import ./consistency/declarations { find_bad_declarations, is_badly_declared, is_declared_earlier }
import ./consistency/mentions { declares, find_undeclared, uses_undeclared }
import ./consistency/repeats { find_repeated_groups, repeats_a_group }
import ./consistency/widths { find_missing_widths, lacks_width }
import ./problems { Problem, blames }
import ./syntax { Declaration, Draft }

// `place` is a line, or none for the manifest as a whole.
pub spec fn has_mistake(draft: Draft, place: Int?) -> Bool {
  is_badly_declared(draft, place)
    or (place is some(line)
      and (uses_undeclared(draft, line)
        or repeats_a_group(draft, line)
        or lacks_width(draft, line)))
}

pub spec fn is_consistent(draft: Draft) -> Bool {
  every place: Int? { not has_mistake(draft, place) }
}

pub fn find_mistakes(draft: Draft) -> List<Problem> {
  claim every place: Int? { blames(result, place) == has_mistake(draft, place) }

  find_bad_declarations(draft)
    + find_undeclared(draft)
    + find_repeated_groups(draft.vehicles)
    + find_missing_widths(draft)
}

// The harm would be a guess at what a vehicle carries, or at what a rule is about.
pub proof fn no_group_is_guessed(draft: Draft) {
  require is_consistent(draft)
  claim every entry in draft.vehicles {
    every group in entry.load { declares(draft.groups, group) }
  }

  claim every rule in draft.rules {
    declares(draft.groups, rule.first) and declares(draft.groups, rule.second)
  }

  prove every entry in draft.vehicles { not has_mistake(draft, entry.line) }
  prove every rule in draft.rules { not has_mistake(draft, rule.line) }
}

pub proof fn ports_and_lanes_are_distinct(draft: Draft) {
  require is_consistent(draft)
  claim are_distinct(draft.ports) and are_distinct(draft.lane_declarations())

  prove every at, port in draft.ports {
    not is_badly_declared(draft, port.line) and not is_declared_earlier(draft.ports, at)
  }

  prove every at, lane in draft.lane_declarations() {
    not is_badly_declared(draft, lane.line)
      and not is_declared_earlier(draft.lane_declarations(), at)
  }
}

spec fn are_distinct(declarations: [Declaration]) -> Bool {
  every j in 0..declarations.size {
    every i in 0..j { declarations[i].name != declarations[j].name }
  }
}
