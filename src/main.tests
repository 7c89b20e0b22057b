// Helpers that run the real main on a simulated machine. The tests that use them are in runs/, in a
// file for each subject.
import server/scenarios { CommandResult, run_command }
import ./bakery
import ./model
import ./model_day
import ./model_reader
import ./runs/samples { country, loaf, plain_dough, rye, rye_with_added_levain }
import ./untidy

// Each run has a new machine, with just these files on it.
pub fn run_bakers(arguments: Str, input: [u8], files: [(Str, [u8])] = []) -> CommandResult {
  var outcome: CommandResult? = none
  scenarios.run(main, autostart: false, files: files, () => {
    outcome = run_command(arguments, input: input)
  })

  outcome else panic("the command was run")
}

// Runs `day` on these orders, which are in orders.txt, and on the named formulas in this order.
pub fn run_day(orders_text: [u8], files: [(Text, Text)]) -> CommandResult {
  names = files.map(file => file.0).join(" ")
  formulas = files.map(file => (file.0[..], file.1.bytes))
  run_bakers("day orders.txt {names}", "", [("orders.txt", orders_text)] + formulas)
}

pub fn refused(exit_code: Int, message: Str) -> CommandResult {
  CommandResult { exit_code, stderr: "{message}\n" }
}

pub fn expect_run(arguments: Str, input: [u8], expected: CommandResult, files: [(Str, [u8])] = []) {
  expect run_bakers(arguments, input, files) == expected
}

pub fn expect_day(orders_text: [u8], files: [(Text, Text)], expected: CommandResult) {
  expect run_day(orders_text, files) == expected
}

pub type DoughTenths = Int where 1 <= it <= 10_000_000

// What the model says of scaling a valid formula to a weight in tenths of a gram.
pub fn model_report(sections: [model.Section], tenths: Int) -> CommandResult {
  stdout = model.output(sections, tenths) else return refused(1, "error: too-small")
  CommandResult { stdout }
}

// Scales any input that isn't too large, and expects just what the models say.
pub fn expect_model_run(input: [u8], tenths: Int) {
  expected = model_report(model_reader.read(input), tenths) catch refusal {
    refused(1, refusal.message)
  }

  expect_run(model.one_decimal(tenths), input, expected)
}

// Does the same for a day.
pub fn expect_model_day(orders_text: [u8], files: [(Text, Text)]) {
  expected = CommandResult { stdout: model_day.sheet(orders_text, files) } catch refusal {
    refused(1, refusal.message)
  }

  expect_day(orders_text, files, expected)
}

test "example: a file that doesn't exist" with scenarios {
  expect_run("1000 none.txt", "", refused(2, "error: missing"))
}

test "example: a dough weight of zero" with scenarios {
  input = "[dough]\nflour 100 wheat\n"
  expect_run("0", input, refused(2, "error: usage"))
}

test "usage is checked before the file is looked at" with scenarios {
  arguments = each("", "--help", "1 a b", "1.00 none.txt", "-1 none.txt", "1000000.1", "0 ''")
  expect_run(arguments, plain_dough, refused(2, "error: usage"))
}

test "a name that no file has is missing" with scenarios {
  name = each("''", "-", "none/a.txt", "a.txt/b")
  expect_run("1 {name}", plain_dough, refused(2, "error: missing"), files: [("a.txt", plain_dough)])
}

test "a folder is unreadable" with scenarios {
  expect_run("1 breads", plain_dough, refused(2, "error: unreadable"), files: [
    ("breads/a.txt", plain_dough),
  ])
}

test "too-large comes before encoding" with scenarios {
  at_limit = List.filled(1_048_576, u8(0xff))
  expect_run("1", at_limit, refused(1, "error: encoding"))

  over_limit = concat([at_limit, "\n"])
  expect_run("1", over_limit, refused(1, "error: too-large"))
  expect_run("1 a.txt", "", refused(1, "error: too-large"), files: [("a.txt", over_limit)])
}

test "the size limit counts a space's bytes as they were given" with scenarios {
  padding = "#".repeat(1_048_576 - 3)
  expect_run("1", "\u{3000}{padding}", refused(1, "error: empty"))
  expect_run("1", "\u{3000}{padding}#", refused(1, "error: too-large"))
}

test "day: a starter that differs" with scenarios {
  orders_text = "make 10 900 country\n"
  drier = rye.trim_suffix("100 water\n") + "80 water\n"
  expect_day(
    orders_text,
    [("country.txt", country), ("rye.txt", drier)],
    refused(1, "rye.txt: line 10: differs"),
  )
}

test "day: a conflict comes before a mistake in the orders" with scenarios {
  orders_text = "make ten 900 country\n"
  porridge = "[porridge loaf]\nflour 100 wheat\nadd 15 rye\n"
  expect_day(
    orders_text,
    [("country.txt", country), ("porridge.txt", porridge)],
    refused(1, "porridge.txt: line 3: conflict"),
  )
}

test "day: an order for a section that no file has" with scenarios {
  orders_text = "loss 2 country\n\nmake 6 350 baguette\nloss 3 country\n"
  expect_day(orders_text, [("country.txt", country)], refused(1, "orders.txt: line 3: unknown"))
}

test "day: a missing formula comes before a mistake in the orders" with scenarios {
  orders_text = "make 0 900 country\n"
  expect_run(
    "day orders.txt country.txt none.txt",
    "",
    refused(2, "none.txt: error: missing"),
    files: [("orders.txt", orders_text), ("country.txt", country)],
  )
}

test "day: usage is checked before any file is looked at" with scenarios {
  arguments = each("day", "day none.txt", "day ''", "Day a b", "1 day a")
  expect_run(arguments, plain_dough, refused(2, "error: usage"))
}

test "a formula's file may be named day" with scenarios {
  expect_run("1 day", plain_dough, refused(1, "error: empty"), files: [("day", "")])
}

test "day: a failure in a file has its name, and its usual exit code" with scenarios {
  files: List<(Str, [u8])> = [
    ("orders", "make 1 1 dough"),
    ("loaf", plain_dough),
    ("folder/a", ""),
    ("my pâte", "# nothing"),
    ("latin", [0xe2]),
    ("bad", "\nflour 100 wheat"),
  ]
  (name, exit_code, message) = each(
    ("none", 2, "error: missing"),
    ("", 2, "error: missing"),
    ("-", 2, "error: missing"),
    ("loaf/a", 2, "error: missing"),
    ("folder", 2, "error: unreadable"),
    ("./my pâte", 1, "error: empty"),
    ("latin", 1, "error: encoding"),
    ("bad", 1, "line 2: syntax"),
  )
  arguments = each("day '{name}' loaf", "day orders loaf '{name}'")
  expect_run(arguments, plain_dough, refused(exit_code, "{name}: {message}"), files: files)
}

test "day: a line break in a file's name doesn't add a line to the failure" with scenarios {
  expect_run("day orders 'a\nb\r\tc'", "", refused(2, "a\\nb\\r\tc: error: missing"))
  expect_run("day orders.txt 'a\nb\r.txt'", "", refused(2, "a\\nb\\r.txt: error: missing"), files: [
    ("orders.txt", "make 1 100 dough\n"),
  ])
}

test "day: each formula is checked by itself, before any are compared" with scenarios {
  unlike = "[levain]\nflour 100 water"
  lone = "[a]\nflour 100 rye\nuse 1 starter"
  expect_day(
    "?",
    [("1", country), ("2", unlike), ("3", lone), ("4", "?")],
    refused(1, "3: line 3: unknown"),
  )
  expect_run("day none 1 2", "", refused(1, "2: line 1: differs"), [("1", country), ("2", unlike)])
}

test "batches: range comes before an unknown name" with scenarios {
  orders_text = "make 2 1050 dough\nbatches 101 brioche\n"
  expect_day(orders_text, [("loaf.txt", loaf)], refused(1, "orders.txt: line 2: range"))
}

test "batches: an ingredient is unknown" with scenarios {
  orders_text = "batches 2 wheat\nbatches 2.0 dough\n"
  expect_day(orders_text, [("loaf.txt", loaf)], refused(1, "orders.txt: line 1: unknown"))
}

test "batches: a second line is a duplicate, even if the mix isn't made" with scenarios {
  orders_text = "make 1 200 levain\nbatches 2 dough\nloss 1 dough\nbatches 2 dough\n"
  expect_day(orders_text, [("loaf.txt", loaf)], refused(1, "orders.txt: line 4: duplicate"))
}

test "day: an add of a levain that an earlier file uses" with scenarios {
  expect_day(
    "make 2 1050 dough\nmake 10 1000 rye\n",
    [("loaf.txt", loaf), ("rye.txt", rye_with_added_levain)],
    refused(1, "rye.txt: line 4: conflict"),
  )
}

test "day: a use of a levain that an earlier file adds, even if that isn't ordered" with scenarios {
  expect_day(
    "make 2 1050 dough\n",
    [("rye.txt", rye_with_added_levain), ("loaf.txt", loaf)],
    refused(1, "loaf.txt: line 4: conflict"),
  )
}

test "a dough that both adds and uses levain can be scaled, but not put in a day" with scenarios {
  input = """
    [dough]
    flour 100 wheat
    add 10 levain
    use 40 levain
    [levain]
    flour 100 rye
    add 100 water

    """
  stdout = """
    [dough] 1500.0
    flour 1000.0 wheat
    add 100.0 levain
    use 400.0 levain
    [levain] 400.0
    flour 200.0 rye
    add 200.0 water
    = overall
    flour 1000.0 83.3% wheat
    flour 200.0 16.7% rye
    add 100.0 8.3% levain
    add 200.0 16.7% water
    = flour 1200.0

    """
  expect_run("1500", input, CommandResult { stdout })
  expect_day("make 1 1500 dough", [("loaf.txt", input)], refused(1, "loaf.txt: line 4: conflict"))
}

test "day: stray orders give just what the model does" (bake: bakery.Day, strays: [(u8, u8); 2])
    with scenarios {
  var lines = bake.order_lines()
  for (choice, place) in strays {
    stray = bakery.stray_orders[Int(choice) % bakery.stray_orders.size]
    lines.insert(Int(place) % (lines.size + 1), stray)
    expect_model_day(lines.join("\n"), bake.files())
  }
}

test "day: files that may disagree give just what the model does" (
  bake: bakery.Day,
  other: List<model.Step>,
  slip: untidy.Slip?,
  place: u8,
) with scenarios {
  var files = bake.files()
  at = Int(place) % files.size
  text = if slip is some(one) {
    untidy.with_slips(files[at].1, [one])
  } else {
    model.source(model.build(other.first_items(8)))
  }

  files.insert(at, ("other.txt", text))
  expect_model_day(bake.order_lines().join("\n"), files)
}

test "day: a file with other kinds for the same names gives just what the model does" (
  bake: bakery.Day,
  place: u8,
) with scenarios {
  items = each("flour 100 water", "flour 100 oat\nadd 1 s1", "flour 100 s2\nadd 1 wheat")
  var files = bake.files()
  files.insert(Int(place) % (files.size + 1), ("other.txt", "[other]\n{items}"))
  expect_model_day(bake.order_lines().join("\n"), files)
}

test "P8: files that may both add and use a section give just what the model does" (
  bake: bakery.Day,
) with scenarios {
  expect_model_day(bake.order_lines().join("\n"), bake.careless_files())
}

test "day: damaged orders give just what the model does" (position: u8, new_byte: u8?)
    with scenarios {
  valid = "loss 2.5 levain\r\nmake 10 90.5 rye loaf # é\n\nmake 1 2 starter\nbatches 10 levain"
  orders_text = untidy.damaged(valid, position, new_byte)
  expect_model_day(orders_text, [("country.txt", country), ("rye.txt", rye)])
}
