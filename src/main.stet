// bakers GRAMS [FILE]
// bakers day ORDERS FILE...
//
// Scales the formula in FILE, or on standard input, to a dough of GRAMS. With `day`, it plans the
// bake that ORDERS asks for, from the formulas in the FILEs.
import io
import system { Setting }
import unix { Stderr }
import ./amounts { DoughWeight, max_input_bytes }
import ./book { Book, FormulaFile }
import ./day
import ./failures { BadFile, Failure }
import ./formula
import ./mixes
import ./orders { Orders }
import ./overall
import ./report { Sheet }

// Each step is given what the one before it returned. So all that's printed is the report or the
// sheet that was asked for, and a mistake gives no weights.
claim before make_report(given) {
  any read_arguments() returned command { command is :scale(asked) and identical(given, asked) }
}

claim before make_sheet(given) {
  any read_arguments() returned command { command is :day(asked) and identical(given, asked) }
}

claim before print_report(text) { make_report returned text }
claim before print_sheet(sheet) { make_sheet returned sheet }

// Nothing is printed by another route. `Log` covers every way to write to standard error.
claim never uses Stdout except [io.write_stdout]
claim never uses io.write_stdout except [print_report, print_sheet]
claim never uses Log except [print_error]

data ScaleArguments { dough_weight: DoughWeight, file: Path? }
data DayArguments { orders_file: Setting, formula_files: List<Setting> }
type Command = scale(ScaleArguments) | day(DayArguments)

fn path_of(name: Setting) -> Path {
  // No file has an empty name, but opening one would fail as `invalid`, and not as `missing`.
  if name == "" { fail Failure.missing }
  "{name}"
}

// This doesn't use std/cli, since the spec has no options and any later argument names a file.
fn read_arguments() -> Command {
  words = Env.args()
  if words.size >= 3 and words[0] == "day" {
    return :day(DayArguments { orders_file: words[1], formula_files: words[2..] })
  }

  if not (1 <= words.size <= 2) { fail Failure.usage }

  dough_weight = amounts.read_dough_weight(words[0]) else fail Failure.usage
  file: Path? = if words.size == 2 { path_of(words[1]) } else { none }
  :scale(ScaleArguments { dough_weight, file })
}

fn read_input(file: Path?) -> List<u8> {
  claim if succeeds { result.size <= max_input_bytes }

  io.reader_or_stdin(file).read_all(max_input_bytes) catch e {
    match e.reason {
      :missing | :not_folder => fail Failure.missing
      :too_large => fail Failure.too_large
      else => fail Failure.unreadable
    }
  }
}

fn make_report(arguments: ScaleArguments) -> Text {
  // Here too, each step is given what the one before it returned.
  claim before read_input(file) { identical(file, arguments.file) }
  claim before formula.read(source) {
    any read_input(_) returned input { source == input }
  }

  claim before mixes.scale(given, dough_weight) {
    formula.read returned given and dough_weight == arguments.dough_weight
  }

  claim before report.render(shown, summary) {
    (any mixes.scale(_, _) returned scaled { shown == scaled })
      and overall.summarize(shown) returned summary
  }

  claim if succeeds { report.render returned result }

  // It only fails if one of its steps does, and then with that step's own failure. So a good
  // formula is never refused here, and a mistake is never reported as some other one.
  claim if fails failure {
    read_input failed failure or formula.read failed failure or overall.summarize failed failure
  }

  input = read_input(arguments.file)
  scaled = mixes.scale(formula.read(input), arguments.dough_weight)
  report.render(scaled, overall.summarize(scaled))
}

fn read_file(name: Setting) -> List<u8> { read_input(path_of(name)) }

fn read_formula_file(name: Setting) -> FormulaFile {
  claim before read_file(given) { given == name }
  claim before formula.read(source) {
    any read_file(_) returned input { source == input }
  }

  claim if succeeds { result.name == name and formula.read returned result.formula }

  FormulaFile { name: copy Str(name), formula: formula.read(read_file(name)) }
}

fn read_orders_file(name: Setting, recipes: Book) -> Orders {
  claim before read_file(given) { given == name }
  claim before orders.read(source, given) {
    given == recipes and any read_file(_) returned input { source == input }
  }

  claim if succeeds {
    any orders.read(_, _) returned ordered { identical(result, ordered) }
  }

  orders.read(read_file(name), recipes)
}

// Puts a file's name on whatever goes wrong while it's read.
fn in_file<T>(name: Str, read: fn() -> T fails Failure) -> T {
  read() catch failure { fail BadFile { name, failure } }
}

fn read_formula_files(names: [Setting]) -> List<FormulaFile> {
  claim if succeeds {
    result.size == names.size
      and every i, file in result { read_formula_file(names[i]) returned file }
  }

  var files = List<FormulaFile>()
  for name in names { files.push(in_file(name, () => read_formula_file(name))) }

  files
}

fn make_sheet(arguments: DayArguments) -> Sheet {
  // Here too, each step is given what the one before it returned.
  claim before book.gather(files) { read_formula_files(arguments.formula_files) returned files }
  claim before read_orders_file(name, recipes) {
    name == arguments.orders_file and book.gather returned recipes
  }

  claim before day.plan(recipes, given) {
    book.gather returned recipes
      and any read_orders_file(_, _) returned ordered { identical(given, ordered) }
  }

  claim if succeeds {
    day.plan returned result.made_mixes
      and day.add_up(result.made_mixes) returned result.totals
      and any read_orders_file(_, _) returned ordered {
        result.makes == ordered.makes and result.batch_counts == ordered.batch_counts
      }
  }

  // It only fails if one of its steps does.
  claim if fails {
    read_formula_file failed _
      or book.gather failed _
      or read_orders_file failed _
      or day.plan failed _
  }

  recipes = book.gather(read_formula_files(arguments.formula_files))
  ordered = in_file(arguments.orders_file, () => read_orders_file(arguments.orders_file, recipes))
  made_mixes = day.plan(recipes, ordered)
  totals = day.add_up(made_mixes)
  Sheet { makes: ordered.makes, batch_counts: ordered.batch_counts, made_mixes, totals }
}

fn print_report(text: Text) {
  claim before io.write_stdout(output) { output == text.bytes }
  claim io.write_stdout.calls.size == 1
  claim if io.write_stdout returned _ { succeeds } else { fails Failure.unwritable }

  io.write_stdout(text) catch _ { fail Failure.unwritable }
}

fn print_sheet(sheet: Sheet) {
  // No chunk is skipped over, and none is lost without a failure.
  claim before io.write_stdout(_) { io.write_stdout never failed }
  claim if io.write_stdout never failed { succeeds } else { fails Failure.unwritable }

  report.render_sheet(sheet, chunk => io.write_stdout(chunk)) catch _ { fail Failure.unwritable }
}

fn run() {
  // It too only fails as one of its steps did.
  claim if fails BadFile(bad) { make_sheet failed BadFile(bad) }
  claim if fails Failure(failure) {
    read_arguments failed failure
      or make_report failed failure
      or make_sheet failed Failure(failure)
      or print_report failed failure
      or print_sheet failed failure
  }

  match read_arguments() {
    :scale(arguments) => print_report(make_report(arguments))
    :day(arguments) => print_sheet(make_sheet(arguments))
  }
}

// A file's name is printed as it was given, even if it isn't UTF-8, so this can't be
// `io.print_error`. Only its line breaks are escaped, since a failure has to be one line.
fn print_error(message: Str) {
  claim Stderr.write.calls.size == 1

  line = message.replace("\n", `\n`).replace("\r", `\r`) + "\n"
  _ = Stderr.write(system.raw_name_bytes(line))  // There's nowhere left to report a failure.
}

fn main() -> u8 {
  claim never panics

  // It refuses nothing of its own accord.
  claim run.calls.size == 1 and (result == 0) == run returned _

  // It either prints one report or sheet and exits with 0, or else prints one error.
  claim print_report.calls.size + print_sheet.calls.size <= 1
  claim (result == 0) == (print_report returned _ or print_sheet returned _)
  claim print_error.calls.size == if result == 0 { 0 } else { 1 }

  run() catch e {
    (message, exit_code) = match e {
      Failure(failure) => (failure.message(), failure.exit_code())
      BadFile(bad) => (bad.message(), bad.failure.exit_code())
    }

    print_error(message)
    return exit_code
  }

  0
}
