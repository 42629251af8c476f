// What the loading officer is told about a manifest that's rejected.

// A problem has no line if it's about something that's missing from the whole manifest.
pub data Problem { line: Int?, message: Text }

pub data Rejected { problems: List<Problem> }
