import ./book { FormulaFile }
import ./formula

fn orders_in(input: [u8]) -> Orders {
  loaf = formula.read("[rye loaf]\nflour 100 rye\nuse 50 levain\n[levain]\nadd 1 water")
  read(input, book.gather([FormulaFile { name: "rye.txt", formula: loaf }]))
}

fn expect_mistake(input: Str, line_number: Int, mistake: Mistake) {
  expect orders_in(input) fails Failure.line(BadLine { line_number, mistake })
}

test "any section may be ordered, on any number of lines" {
  orders = orders_in("make 2 900 rye loaf\nloss 2.5 levain\nmake 1 0.1 levain\nmake 2 900 rye loaf")
  loaves = Make { count: 2, piece_weight: 900, name: "rye loaf" }
  expect orders.makes == [loaves, Make { count: 1, piece_weight: 0.1, name: "levain" }, loaves]
  expect orders.losses.keys() == ["levain"] and orders.losses["levain"] == 2.5
}

test "every physical line is counted" {
  expect_mistake("\u{feff}# Saturday\r\n\r\nmake 1 1 levain\nmake 1 1 levain\r", 4, :syntax)
}

test "a number that's out of range comes before an unknown name" {
  start = each(
    "make 0 1",
    "make 100001 1",
    "make 1 0.0",
    "make 1 1000000.1",
    "loss 0",
    "loss 10001",
    "batches 0",
    "batches 101",
  )
  expect_mistake("{start} baguette", 1, :range)
}

test "syntax comes before range" {
  expect_mistake(
    each("make 0 1.00 levain", "make x 0 levain", "loss 0 [levain]", "batches 0 [levain]"),
    1,
    :syntax,
  )
}

test "an order has to name a section" {
  expect_mistake(
    "{each("make 1 1", "loss 1", "batches 1")} {each("rye", "Levain", "water")}",
    1,
    :unknown,
  )
}

test "a section has one loss at most, even if it isn't made" {
  expect_mistake("make 1 1 levain\nloss 2 rye loaf\nloss 2 rye  loaf", 3, :duplicate)
  expect_mistake("loss 2 levain\nloss 0 levain", 2, :range)
}

test "any section may have batches, anywhere in the orders and beside a loss" {
  orders = orders_in("batches 003 rye loaf\nmake 1 1 levain\nloss 2 levain\nbatches 100 levain")
  expect orders.batch_counts.keys() == ["rye loaf", "levain"]
  expect orders.batch_counts["rye loaf"] == 3 and orders.batch_counts["levain"] == 100
}

test "a section has one batches line at most, even if it isn't made" {
  expect_mistake("make 1 1 levain\nbatches 2 rye loaf\nbatches 2 rye  loaf", 3, :duplicate)
  expect_mistake("batches 2 levain\nbatches 0 levain", 2, :range)
}

test "orders without a make are empty" {
  expect orders_in(each("", "# none", "loss 2 levain", "batches 2 levain")) fails Failure.empty
}

test "encoding comes before any line's mistake" {
  expect orders_in(concat(["bake\n", [u8(0xff)]])) fails Failure.encoding
}
