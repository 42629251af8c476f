// The rule that a vehicle may not itself carry two groups that the table segregates.
import ./deck { Vehicle }
import ./lookup { Lookup }
import ./rulebook { Rule }

// A rule that names one group twice is only about two vehicles.
pub spec fn carries_both(vehicle: Vehicle, rule: Rule) -> Bool {
  rule.first != rule.second and vehicle.load.has(rule.first) and vehicle.load.has(rule.second)
}

pub data BadLoad { vehicle: Vehicle, rule_line: Int }

// True if the vehicle breaks the rule on that line, and no earlier one.
pub spec fn BadLoad.is_among(self, vehicles: [Vehicle], rules: [Rule]) -> Bool {
  vehicles.has(@vehicle)
    and (any rule in rules { rule.line == @rule_line and carries_both(@vehicle, rule) })
    and every rule in rules {
      if carries_both(@vehicle, rule) { @rule_line <= rule.line }
    }
}

pub fn find_bad_loads(vehicles: [Vehicle], rules: [Rule]) -> List<BadLoad> {
  claim every bad in result { bad.is_among(vehicles, rules) }
  claim every vehicle in vehicles {
    every rule in rules {
      if carries_both(vehicle, rule) {
        any bad in result { bad.vehicle == vehicle }
      }
    }
  }

  lookup = Lookup(rules.filter(rule => rule.first != rule.second))
  var found = List<BadLoad>()
  for vehicle in vehicles {
    if lookup.earliest(vehicle.load, vehicle.load) is some(rule_line) {
      found.push(BadLoad { vehicle, rule_line })
    }
  }

  found
}
