// Helpers that run the real main on a simulated machine. The tests that use them are in runs/, in a
// file for each subject.
import server/scenarios { CommandResult, run_command }
import ./model
import ./model_day
import ./model_reader

// Each run has a new machine, with just these files on it.
pub fn run_bakers(arguments: Str, input: [u8], files: [(Str, [u8])] = []) -> CommandResult {
  var outcome: CommandResult? = none
  scenarios.run(main, autostart: false, files: files, () => {
    outcome = run_command(arguments, input: input)
  })

  outcome else panic("the command was run")
}

// Runs `day` on these orders, which are in orders.txt, and on the named formulas in this order.
pub fn run_day(orders_text: [u8], files: [(Text, Text)]) -> CommandResult {
  names = files.map(file => file.0).join(" ")
  formulas = files.map(file => (file.0[..], file.1.bytes))
  run_bakers("day orders.txt {names}", "", [("orders.txt", orders_text)] + formulas)
}

pub fn refused(exit_code: Int, message: Str) -> CommandResult {
  CommandResult { exit_code, stderr: "{message}\n" }
}

pub fn expect_run(arguments: Str, input: [u8], expected: CommandResult, files: [(Str, [u8])] = []) {
  expect run_bakers(arguments, input, files) == expected
}

pub fn expect_day(orders_text: [u8], files: [(Text, Text)], expected: CommandResult) {
  expect run_day(orders_text, files) == expected
}

pub type DoughTenths = Int where 1 <= it <= 10_000_000

// What the model says of scaling a valid formula to a weight in tenths of a gram.
pub fn model_report(sections: [model.Section], tenths: Int) -> CommandResult {
  stdout = model.output(sections, tenths) else return refused(1, "error: too-small")
  CommandResult { stdout }
}

// Scales any input that isn't too large, and expects just what the models say.
pub fn expect_model_run(input: [u8], tenths: Int) {
  expected = model_report(model_reader.read(input), tenths) catch refusal {
    refused(1, refusal.message)
  }

  expect_run(model.one_decimal(tenths), input, expected)
}

// Does the same for a day.
pub fn expect_model_day(orders_text: [u8], files: [(Text, Text)]) {
  expected = CommandResult { stdout: model_day.sheet(orders_text, files) } catch refusal {
    refused(1, refusal.message)
  }

  expect_day(orders_text, files, expected)
}
