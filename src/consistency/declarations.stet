// The rule that a manifest declares a port and a lane, and no name twice.
import ../names
import ../problems { Problem, blames }
import ../syntax { Declaration, Draft }

// What's missing from the whole manifest is on no line.
pub spec fn is_badly_declared(draft: Draft, place: Int?) -> Bool {
  line = place else return draft.ports.is_empty() or draft.lanes.is_empty()
  declares_again(draft.ports, line)
    or declares_again(draft.lane_declarations(), line)
    or declares_again(draft.groups, line)
    or declares_again(draft.vehicle_declarations(), line)
}

pub fn find_bad_declarations(draft: Draft) -> List<Problem> {
  claim every place: Int? { blames(result, place) == is_badly_declared(draft, place) }

  var problems = List<Problem>()
  if draft.ports.is_empty() {
    problems.push(Problem { line: none, message: "no port is declared" })
  }

  if draft.lanes.is_empty() {
    problems.push(Problem { line: none, message: "no lane is declared" })
  }

  problems
    + find_declared_again("port", draft.ports)
    + find_declared_again("lane", draft.lane_declarations())
    + find_declared_again("cargo group", draft.groups)
    + find_declared_again("vehicle", draft.vehicle_declarations())
}

// True if the line declares a name that an earlier one did, however it was typed.
spec fn declares_again(declarations: [Declaration], line: Int) -> Bool {
  any at in 0..declarations.size {
    declarations[at].line == line and is_declared_earlier(declarations, at)
  }
}

pub spec fn is_declared_earlier(declarations: [Declaration], at: Int) -> Bool {
  0 <= at < declarations.size and any earlier in 0..at {
    names.key(declarations[earlier].name) == names.key(declarations[at].name)
  }
}

// Names that read the same count as one. If `Fuel` and `fuel` could both be declared, a rule about
// one would seem to cover the other.
fn find_declared_again(kind: Str, declarations: [Declaration]) -> List<Problem> {
  claim every place: Int? {
    blames(result, place) == (place is some(line) and declares_again(declarations, line))
  }

  var problems = List<Problem>(), first_lines = Map<Text, Int>()
  for at, declaration in declarations {
    invariant every i in 0..at { first_lines.has(names.key(declarations[i].name)) }
    invariant every seen, _ in first_lines {
      any i in 0..at { names.key(declarations[i].name) == seen }
    }

    key = names.key(declaration.name)
    if first_lines.get(key) is some(first_line) {
      message = "the {kind} \"{declaration.name}\" is already declared on line {first_line}"
      problems.push(Problem { line: declaration.line, message })
    } else {
      first_lines[key] = declaration.line
    }
  }

  problems
}
