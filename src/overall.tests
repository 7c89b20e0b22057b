import ./amounts { DoughWeight }
import ./formula
import ./scaling

fn overall_of(text: Str, dough_weight: DoughWeight) -> Overall {
  summarize(scaling.scale(formula.read(text), dough_weight))
}

fn describe(rows: [Row]) -> Text {
  rows.map(row => "{row.ingredient.name} {row.ingredient.weight} {row.percentage}").join(", ")
}

test "a preferment's flour counts toward the total" {
  dough = "[dough]\nadd 60 water\nflour 100 wheat\nuse 50 levain\n"
  overall = overall_of(dough + "[levain]\nflour 100 rye\nadd 100 water", 2100)
  expect describe(overall.flours) == "wheat 1000.0 80.0, rye 250.0 20.0"
  expect describe(overall.adds) == "water 850.0 68.0"
  expect overall.total_flour == 1250
}

test "three equal flours still total 100.0" {
  overall = overall_of("[dough]\nflour 33.333 a\nflour 33.333 b\nflour 33.334 c", 30)
  expect describe(overall.flours) == "a 10.0 33.4, b 10.0 33.3, c 10.0 33.3"
}

test "an add's percentage is rounded half up" {
  expect percent_of_flour(0.1, 200) == 0.1
  expect percent_of_flour(0.1, 200.1) == 0
  expect percent_of_flour(0.5, 200) == 0.3
  expect percent_of_flour(999_999.9, 0.1) == 999_999_900
}

test "a dough is too small only if all of its flour weighs zero" {
  expect overall_of("[dough]\nflour 100 wheat\nadd 200 water", 0.1) fails Failure.too_small

  overall = overall_of("[dough]\nflour 100 wheat\nuse 200 a\n[a]\nflour 100 rye", 0.1)
  expect describe(overall.flours) == "wheat 0.0 0.0, rye 0.1 100.0"
}
