// What it means for two vehicles to break a rule of the segregation table. clashes.stet finds the
// pairs that do.
import ./deck { Length, Vehicle, are_level, is_ahead }
import ./distances { Shortfall, are_too_close, gap_across, gap_along }
import ./rulebook { Rule, Table }

// However wide the gap is, only another vehicle separates two in the same lane.
pub spec fn are_nose_to_tail(a: Vehicle, b: Vehicle, aboard: [Vehicle]) -> Bool {
  is_ahead(a, b) and every other in aboard { not (is_ahead(a, other) and is_ahead(other, b)) }
}

pub spec fn are_alongside(a: Vehicle, b: Vehicle) -> Bool {
  a.lane + 1 == b.lane and are_level(a, b)
}

// `a` is the one that's ahead, or in the earlier lane. `widths` are the lanes'.
pub spec fn breaks(
  rule: Rule,
  a: Vehicle,
  b: Vehicle,
  aboard: [Vehicle],
  widths: [Length],
) -> Bool {
  if rule.distances is none {
    rule.covers(a.load, b.load) and (are_nose_to_tail(a, b, aboard) or are_alongside(a, b))
  } else {
    (a.lane < b.lane or is_ahead(a, b)) and are_too_close(a, b, rule, widths)
  }
}

pub type ClashKind = nose_to_tail | alongside | too_close(Shortfall)

// `first` is the one that's ahead, or in the earlier lane.
pub data Clash { first: Vehicle, second: Vehicle, rule_line: Int, kind: ClashKind }

// True if the two vehicles break the rule on that line, in the way that the clash says.
pub spec fn Clash.is_among(self, vehicles: [Vehicle], segregation: Table) -> Bool {
  vehicles.has(@first) and vehicles.has(@second) and any rule in segregation.rules {
    rule.line == @rule_line
      and breaks(rule, @first, @second, vehicles, segregation.lane_widths)
      and match @kind {
        :nose_to_tail => rule.distances is none and are_nose_to_tail(@first, @second, vehicles)
        :alongside => rule.distances is none and are_alongside(@first, @second)
        :too_close(shortfall) => rule.distances == shortfall.needed
          and shortfall.along.units == gap_along(@first, @second)
          and shortfall.across.units == gap_across(@first, @second, segregation.lane_widths)
      }
  }
}

pub spec fn Clash.is_earliest_among(self, vehicles: [Vehicle], segregation: Table) -> Bool {
  @is_among(vehicles, segregation) and every rule in segregation.rules {
    if breaks(rule, @first, @second, vehicles, segregation.lane_widths) { @rule_line <= rule.line }
  }
}

// True if the pair is listed for that line or an earlier one.
pub spec fn has_pair(clashes: [Clash], a: Vehicle, b: Vehicle, line: Int) -> Bool {
  any clash in clashes {
    clash.first == a and clash.second == b and clash.rule_line <= line
  }
}

pub spec fn has_all(clashes: [Clash], rule: Rule, vehicles: [Vehicle], widths: [Length]) -> Bool {
  every a in vehicles {
    every b in vehicles {
      if breaks(rule, a, b, vehicles, widths) { has_pair(clashes, a, b, rule.line) }
    }
  }
}

pub spec fn has_no_pair_twice(clashes: [Clash]) -> Bool {
  every j in 0..clashes.size {
    every i in 0..j {
      clashes[i].first != clashes[j].first or clashes[i].second != clashes[j].second
    }
  }
}
