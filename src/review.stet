// Takes a manifest from its bytes to its verdict, and uses no ports.
import ./consistency { has_mistake, is_consistent }
import ./deck { Vehicle, can_be_driven }
import ./grammar { lines_of, lines_with, unreadable_lines, words_on }
import ./manifest { Manifest }
import ./problems { Problem, Rejected, blames }
import ./report { is_printout, points_to }
import ./syntax { Draft }
import ./unloading { Fault, is_real, is_safe }
import ./urgency { is_in_turn }

data Approved { manifest: Manifest, sequence: List<Vehicle> }

// True if the manifest is sound, and the text is its unloading sequence.
pub spec fn is_sequence_for(text: Text, input: [u8]) -> Bool {
  any draft: Draft {
    draft.is_read_from(input) and any approved: Approved {
      approved.is_right_for(draft) and is_printout(text, approved.manifest, approved.sequence)
    }
  }
}

spec fn Approved.is_right_for(self, draft: Draft) -> Bool {
  is_consistent(draft)
    and @manifest.is_true_to(draft)
    and is_safe(@manifest.vehicles, @manifest.segregation)
    and is_permutation(@sequence, @manifest.vehicles)
    and can_be_driven(@sequence)
    and is_in_turn(@sequence, @manifest.urgent)
    and @manifest.has_places_for(@sequence)
}

// True if the manifest isn't sound, and each problem is on a line that's at fault.
pub spec fn are_errors_in(problems: [Problem], input: [u8]) -> Bool {
  lines = lines_of(input)
  not problems.is_empty()
    and (problems.map(problem => problem.line else 0) == unreadable_lines(lines, lines.size)
      or any draft: Draft { draft.is_read_from(input) and are_errors_of(problems, draft) })
}

spec fn are_errors_of(problems: [Problem], draft: Draft) -> Bool {
  if not is_consistent(draft) {
    return every place: Int? { blames(problems, place) == has_mistake(draft, place) }
  }

  any resolved: Manifest {
    resolved.is_true_to(draft) and are_faults_of(problems, resolved)
  }
}

spec fn are_faults_of(problems: [Problem], resolved: Manifest) -> Bool {
  not is_safe(resolved.vehicles, resolved.segregation) and every problem in problems {
    any fault: Fault {
      is_real(fault, resolved.vehicles, resolved.segregation)
        and points_to(problem, fault, resolved)
    }
  }
}

// Returns the unloading sequence, ready to print. Each stage only runs if the one before found
// nothing, since a line that couldn't be read would make sound ones look wrong.
pub fn review(input: [u8]) -> Text fails Rejected {
  claim if succeeds { is_sequence_for(result, input) }
  claim if fails Rejected { problems: reported } { are_errors_in(reported, input) }
  claim terminates  // Or else a hang would meet both of those.

  approved = approve(syntax.parse(input))
  report.sequence_text(approved.manifest, approved.sequence)
}

fn approve(draft: Draft) -> Approved fails Rejected {
  claim if succeeds { result.is_right_for(draft) }
  claim if fails Rejected { problems: reported } {
    not reported.is_empty() and are_errors_of(reported, draft)
  }

  resolved = manifest.resolve(draft)
  sequence = unloading.sequence(resolved.vehicles, resolved.segregation, resolved.urgent) catch e {
    fail Rejected.in_line_order(e.faults.map(fault => report.describe(resolved, fault)))
  }

  Approved { manifest: resolved, sequence }
}

// The harm would be an ambulance that waits its usual turn because of a typing slip. A manifest
// only passes if it's consistent, and then each urgent line's name is on a vehicle's line too, byte
// for byte.
pub proof fn no_urgent_name_is_misspelled(input: [u8], draft: Draft, line: Int) {
  spec lines = lines_of(input)

  require draft.is_read_from(input), is_consistent(draft)
  require lines_with("urgent", lines, lines.size).has(line)

  claim words_on(lines, line) is some([_, name])
    and any other in lines_with("vehicle", lines, lines.size) {
      words_on(lines, other) is some([_, declared, ..]) and declared == name
    }

  prove not has_mistake(draft, line)
}

// Another would be a mixed load that passes as one group, which no rule on its parts covers. Join
// any two names with a +, with or without spaces, and no manifest that can be read declares that.
pub proof fn no_mixed_load_is_one_group(input: [u8], draft: Draft, first: [u8], second: [u8]) {
  require draft.is_read_from(input), first.size > 0, second.size > 0
  claim every group in draft.groups { group.name.bytes != first + "+" + second }
}

// The claims above speak of some draft and some manifest. There's no choice of either, so a text
// can't be sound by one reading and unsound by another.
pub proof fn a_text_has_one_draft(input: [u8], a: Draft, b: Draft) {
  require a.is_read_from(input), b.is_read_from(input)
  claim a == b
}

pub proof fn a_draft_has_one_plan(draft: Draft, a: Manifest, b: Manifest) {
  require is_consistent(draft), a.is_true_to(draft), b.is_true_to(draft)
  claim a.vehicles == b.vehicles and a.urgent == b.urgent
  claim is_safe(a.vehicles, a.segregation) == is_safe(b.vehicles, b.segregation)

  consistency.ports_and_lanes_are_distinct(draft)
}
