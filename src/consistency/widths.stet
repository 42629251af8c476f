// The rule that every lane has a width, if any rule has distances.
import ../problems { Problem, blames }
import ../syntax { Draft }

pub spec fn needs_widths(draft: Draft) -> Bool {
  any rule in draft.rules { rule.distances is not none }
}

pub spec fn lacks_width(draft: Draft, line: Int) -> Bool {
  needs_widths(draft) and any lane in draft.lanes { lane.line == line and lane.width is none }
}

pub fn find_missing_widths(draft: Draft) -> List<Problem> {
  claim every place: Int? {
    blames(result, place) == (place is some(line) and lacks_width(draft, line))
  }

  rule = draft.rules.first_where(rule => rule.distances is not none) else return []
  draft.lanes.filter(lane => lane.width is none).map(lane => Problem {
    line: lane.line,
    message: "the lane \"{lane.name}\" needs a width, since line {rule.line} gives distances",
  })
}
