// bakers GRAMS [FILE]
//
// Scales the formula in FILE, or on standard input, to a dough of GRAMS.
import io
import ./amounts { DoughWeight }
import ./failures { BadLine, Failure }
import ./formula
import ./mixes
import ./overall
import ./report

const max_input_bytes = 1_048_576

// Each step is given what the one before it returned. So all that's printed is the report on the
// formula that was read, at the weight that was asked for, and a mistake gives no weights.
claim before read_input(file) {
  any read_arguments() returned arguments { identical(file, arguments.file) }
}

claim before formula.read(source) {
  any read_input(_) returned input { source == input }
}

claim before mixes.scale(given, dough_weight) {
  formula.read returned given
    and any read_arguments() returned arguments { dough_weight == arguments.dough_weight }
}

claim before report.render(shown, summary) {
  (any mixes.scale(_, _) returned scaled { shown == scaled })
    and overall.summarize(shown) returned summary
}

claim before io.write_stdout(output) {
  any report.render(_, _) returned text { output == text.bytes }
}

// Nothing is printed by another route. `Log` covers every way to write to standard error.
claim never uses Stdout except [io.write_stdout]
claim never uses Log except [io.print_error]

data Arguments { dough_weight: DoughWeight, file: Path? }

// This doesn't use std/cli, since the spec has no options and any second argument names a file.
fn read_arguments() -> Arguments {
  words = Env.args()
  if not (1 <= words.size <= 2) { fail Failure.usage }

  dough_weight = amounts.read_dough_weight(words[0]) else fail Failure.usage
  if words.size == 1 { return Arguments { dough_weight, file: none } }

  // No file has an empty name, but opening one would fail as `invalid`, and not as `missing`.
  if words[1] == "" { fail Failure.missing }

  file: Path = "{words[1]}"
  Arguments { dough_weight, file }
}

fn read_input(file: Path?) -> List<u8> {
  io.reader_or_stdin(file).read_all(max_input_bytes) catch e {
    match e.reason {
      :missing | :not_folder => fail Failure.missing
      :too_large => fail Failure.too_large
      else => fail Failure.unreadable
    }
  }
}

fn run() {
  // It only fails if one of its steps does, and then with that step's own failure. So a good
  // formula is never refused here, and a mistake is never reported as some other one.
  claim if fails BadLine(bad) { formula.read failed BadLine(bad) }
  claim if fails Failure(failure) {
    read_arguments failed failure
      or read_input failed failure
      or formula.read failed Failure(failure)
      or overall.summarize failed failure
      or (failure == :unwritable and io.write_stdout failed _)
  }

  arguments = read_arguments()
  input = read_input(arguments.file)
  scaled = mixes.scale(formula.read(input), arguments.dough_weight)
  text = report.render(scaled, overall.summarize(scaled))
  io.write_stdout(text) catch _ { fail Failure.unwritable }
}

fn main() -> u8 {
  claim never panics

  // It refuses nothing of its own accord.
  claim run.calls.size == 1 and (result == 0) == run returned _

  // It either prints the report once and exits with 0, or else prints one error.
  claim io.write_stdout.calls.size <= 1
  claim (result == 0) == io.write_stdout returned _
  claim io.print_error.calls.size == if result == 0 { 0 } else { 1 }

  run() catch e {
    (message, exit_code) = match e {
      Failure(failure) => ("error: {failure.word}", failure.exit_code)
      BadLine(bad) => ("line {bad.line_number}: {bad.mistake.word}", u8(1))
    }

    io.print_error(message)
    return exit_code
  }

  0
}
