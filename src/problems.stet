// What the loading officer is told about a manifest that's rejected.

// A problem has no line if it's about something that's missing from the whole manifest.
pub data Problem { line: Int?, message: Text }

pub data Rejected { problems: List<Problem> }

pub spec fn blames(problems: [Problem], place: Int?) -> Bool {
  any problem in problems { problem.line == place }
}

pub fn Rejected.in_line_order(take problems: List<Problem>) -> Rejected {
  claim is_permutation(result.problems, old problems)
  claim every place: Int? {
    blames(result.problems, place) == blames(old problems, place)
  }

  problems.sort_by(problem => problem.line else 0)
  Rejected { problems }
}
