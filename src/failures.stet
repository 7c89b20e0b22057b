// The ways that a run can fail, in the words that the user sees.

// A failure of the run as a whole.
pub table Failure | word: Str    | exit_code: u8 {
  usage           | "usage"      | 2
  missing         | "missing"    | 2
  unreadable      | "unreadable" | 2
  too_large       | "too-large"  | 1
  encoding        | "encoding"   | 1
  empty           | "empty"      | 1
  too_small       | "too-small"  | 1
  too_heavy       | "too-heavy"  | 1
  unwritable      | "unwritable" | 1
}

// What can be wrong with one line of a file.
pub table Mistake | word: Str {
  syntax          | "syntax"
  range           | "range"
  duplicate       | "duplicate"
  conflict        | "conflict"
  empty           | "empty"
  unused          | "unused"
  flour_total     | "flour-total"
  unknown         | "unknown"
  differs         | "differs"
}

pub data BadLine { line_number: Int, mistake: Mistake }

// A failure in one of a day's files, which goes by the name that it was given as.
pub data BadFile { name: Text, problem: Problem }
pub type Problem = whole(Failure) | line(BadLine)
