// The ways that a run can fail, with the words that the user sees and the exit codes.

pub type Failure =
  | usage
  | missing
  | unreadable
  | too_large
  | encoding
  | line(BadLine)
  | empty
  | too_small
  | too_heavy
  | unwritable

pub data BadLine { line_number: Int, mistake: Mistake }

// What can be wrong with one line of a file.
pub table Mistake | word: Str {
  syntax          | "syntax"
  range           | "range"
  duplicate       | "duplicate"
  conflict        | "conflict"
  empty           | "empty"
  unused          | "unused"
  flour_total     | "flour-total"
  unknown         | "unknown"
  differs         | "differs"
}

pub table Failure.word(self) -> Str {
  :usage      => "usage"
  :missing    => "missing"
  :unreadable => "unreadable"
  :too_large  => "too-large"
  :encoding   => "encoding"
  :line(bad)  => bad.mistake.word
  :empty      => "empty"
  :too_small  => "too-small"
  :too_heavy  => "too-heavy"
  :unwritable => "unwritable"
}

pub fn Failure.message(self) -> Text {
  if self is :line(bad) { "line {bad.line_number}: {@word()}" } else { "error: {@word()}" }
}

pub table Failure.exit_code(self) -> u8 {
  :usage or :missing or :unreadable => 2
  else                              => 1
}

// A failure in one of a day's files, which goes by the name that it was given as.
pub data BadFile { name: Text, failure: Failure }

pub fn BadFile.message(self) -> Text { "{@name}: {@failure.message()}" }
