// Takes a manifest from its bytes to its verdict, and uses no ports.
import ./deck { Vehicle }
import ./manifest { Manifest, all_groups_declared }
import ./problems { Rejected }
import ./report { is_printout }
import ./syntax { Draft }
import ./unloading { can_be_driven, is_safe }

data Approved { manifest: Manifest, sequence: List<Vehicle> }

// Returns the unloading sequence, ready to print. Each stage only runs if the one before found
// nothing, since a line that couldn't be read would make sound ones look wrong.
pub fn review(input: [u8]) -> Text fails Rejected {
  claim if succeeds {
    any syntax.parse(parsed) returned draft {
      parsed == input and any approve(judged) returned approved {
        judged == draft and is_printout(result, approved.manifest, approved.sequence)
      }
    }
  }

  approved = approve(syntax.parse(input))
  report.sequence_text(approved.manifest, approved.sequence)
}

fn approve(draft: Draft) -> Approved fails Rejected {
  claim if succeeds {
    all_groups_declared(draft)
      and result.manifest.is_true_to(draft)
      and is_safe(result.manifest.vehicles, result.manifest.rules)
      and is_permutation(result.sequence, result.manifest.vehicles)
      and can_be_driven(result.sequence)
      and every vehicle in result.sequence { vehicle.port < result.manifest.ports.size }
  }

  resolved = manifest.resolve(draft)
  sequence = unloading.sequence(resolved.vehicles, resolved.rules) catch e {
    fail Rejected.in_line_order(e.faults.map(fault => report.describe(resolved, fault)))
  }

  Approved { manifest: resolved, sequence }
}
