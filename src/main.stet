// bakers GRAMS [FILE]
// bakers day ORDERS FILE...
//
// Scales the formula in FILE, or on standard input, to a dough of GRAMS. With `day`, it plans the
// bake that ORDERS asks for, from the formulas in the FILEs.
import io
import ./command_line { read_arguments }
import ./commands { make_report, make_sheet }
import ./failures { BadFile, Failure }
import ./printing { print_error, print_report, print_sheet }

// Each step is given what the one before it returned. So all that's printed is the report or the
// sheet that was asked for, and a mistake gives no weights.
claim before make_report(given) {
  any read_arguments() returned command { command is :scale(asked) and identical(given, asked) }
}

claim before make_sheet(given) {
  any read_arguments() returned command { command is :day(asked) and identical(given, asked) }
}

claim before print_report(text) { make_report returned text }
claim before print_sheet(sheet) { make_sheet returned sheet }

// Nothing is printed by another route. `Log` covers every way to write to standard error.
claim never uses Stdout except [io.write_stdout]
claim never uses io.write_stdout except [print_report, print_sheet]
claim never uses Log except [print_error]

fn run() {
  // It only fails as one of its steps did.
  claim if fails BadFile(bad) { make_sheet failed BadFile(bad) }
  claim if fails Failure(failure) {
    read_arguments failed failure
      or make_report failed failure
      or make_sheet failed Failure(failure)
      or print_report failed failure
      or print_sheet failed failure
  }

  match read_arguments() {
    :scale(arguments) => print_report(make_report(arguments))
    :day(arguments) => print_sheet(make_sheet(arguments))
  }
}

fn main() -> u8 {
  claim never panics

  // It refuses nothing of its own accord.
  claim run.calls.size == 1 and (result == 0) == run returned _

  // It either prints one report or sheet and exits with 0, or else prints one error.
  claim print_report.calls.size + print_sheet.calls.size <= 1
  claim (result == 0) == (print_report returned _ or print_sheet returned _)
  claim print_error.calls.size == if result == 0 { 0 } else { 1 }

  run() catch e {
    (message, exit_code) = match e {
      Failure(failure) => (failure.message(), failure.exit_code())
      BadFile(bad) => (bad.message(), bad.failure.exit_code())
    }

    print_error(message)
    return exit_code
  }

  0
}
