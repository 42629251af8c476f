// What the loading officer is told about a manifest that's rejected.

// A problem has no line if it's about something that's missing from the whole manifest.
pub data Problem { line: Int?, message: Text }

pub data Rejected { problems: List<Problem> }

pub fn Rejected.in_line_order(problems: [Problem]) -> Rejected {
  Rejected { problems: problems.sorted_by(problem => problem.line else 0) }
}
