// The rule that every name that a line uses is declared, with just that spelling.
import ../problems { Problem, blames }
import ../syntax { Declaration, Draft, Entry, Mention }
import ./repeats { distinct_groups }

pub spec fn declares(declarations: [Declaration], name: Text) -> Bool {
  any declaration in declarations { declaration.name == name }
}

pub spec fn is_declared_at(declarations: [Declaration], at: Int, name: Text) -> Bool {
  0 <= at < declarations.size and declarations[at].name == name
}

// True if the line names a port, a lane, a group or a vehicle that's never declared.
pub spec fn uses_undeclared(draft: Draft, line: Int) -> Bool {
  draft.vehicles.any(entry => entry.line == line and not declares(draft.ports, entry.port))
    or draft.vehicles.any(
      entry => entry.line == line and not declares(draft.lane_declarations(), entry.lane)
    )
    or uses_undeclared_group(draft, line)
    or uses_undeclared_vehicle(draft, line)
}

pub fn find_undeclared(draft: Draft) -> List<Problem> {
  claim every place: Int? {
    blames(result, place) == (place is some(line) and uses_undeclared(draft, line))
  }

  ports = index_by_name(draft.ports)
  lanes = index_by_name(draft.lane_declarations())
  undeclared("port", ports, draft.vehicles.map(entry => Mention(entry.port, entry.line)))
    + undeclared("lane", lanes, draft.vehicles.map(entry => Mention(entry.lane, entry.line)))
    + undeclared_groups(draft)
    + undeclared_vehicles(draft)
}

spec fn uses_undeclared_group(draft: Draft, line: Int) -> Bool {
  draft.vehicles.any(entry => entry.line == line and not declares_all(draft.groups, entry.load))
    or draft.rules.any(
      rule => rule.line == line
        and not (declares(draft.groups, rule.first) and declares(draft.groups, rule.second))
    )
}

spec fn declares_all(declarations: [Declaration], load: [Text]) -> Bool {
  every group in load { declares(declarations, group) }
}

// A misspelled group in a rule matters as much as one on a vehicle, since it would void the rule.
fn undeclared_groups(draft: Draft) -> List<Problem> {
  claim every place: Int? {
    blames(result, place) == (place is some(line) and uses_undeclared_group(draft, line))
  }

  groups = index_by_name(draft.groups)
  with_two_groups = draft.rules.filter(rule => rule.second != rule.first)
  undeclared("cargo group", groups, groups_carried(draft.vehicles))
    + undeclared("cargo group", groups, draft.rules.map(rule => Mention(rule.first, rule.line)))
    + undeclared(
      "cargo group",
      groups,
      with_two_groups.map(rule => Mention(rule.second, rule.line)),
    )
}

// Returns each group of each load once, with its vehicle's line.
fn groups_carried(entries: [Entry]) -> List<Mention> {
  claim every mention in result {
    any entry in entries { entry.line == mention.line and entry.load.has(mention.name) }
  }

  claim every entry in entries {
    every group in entry.load { result.has(Mention(group, entry.line)) }
  }

  var mentions = List<Mention>()
  for entry in entries {
    mentions += distinct_groups(entry.load).map(group => Mention(group, entry.line))
  }

  mentions
}

spec fn uses_undeclared_vehicle(draft: Draft, line: Int) -> Bool {
  any urgent in draft.urgent {
    urgent.line == line and every entry in draft.vehicles { entry.name != urgent.name }
  }
}

fn undeclared_vehicles(draft: Draft) -> List<Problem> {
  claim every place: Int? {
    blames(result, place) == (place is some(line) and uses_undeclared_vehicle(draft, line))
  }

  // Most manifests have no use for an index of all their vehicles.
  if draft.urgent.is_empty() { return [] }
  vehicles = index_by_name(draft.vehicle_declarations())
  undeclared("vehicle", vehicles, draft.urgent)
}

fn undeclared(kind: Str, index: Map<Text, Size>, mentions: [Mention]) -> List<Problem> {
  claim result.is_empty() == every mention in mentions { index.has(mention.name) }
  claim every place: Int? {
    blames(result, place)
      == any mention in mentions { place == mention.line and not index.has(mention.name) }
  }

  mentions.filter(mention => not index.has(mention.name)).map(mention => Problem {
    line: mention.line,
    message: "the {kind} \"{mention.name}\" is never declared",
  })
}

pub fn index_by_name(declarations: [Declaration]) -> Map<Text, Size> {
  claim every name, at in result { is_declared_at(declarations, at, name) }
  claim every declaration in declarations { result.has(declaration.name) }

  var index = Map<Text, Size>()
  for at, declaration in declarations { index[declaration.name] = at }
  index
}
