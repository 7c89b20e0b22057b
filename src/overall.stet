// The overall formula, in which all of the flour counts once as 100%.
import ./amounts { Grams }
import ./failures { Failure }
import ./ingredients
import ./mixes { Mix, Portion }
import ./shares

// A percentage of the total flour, as it's printed.
pub type Percentage = Decimal(1)

pub data Row { ingredient: Portion, percentage: Percentage }
pub data Overall { flours: List<Row>, adds: List<Row>, total_flour: Grams }

const all_flour: Percentage = 100

// R5. The percentages are split, since rounding each one alone could miss 100.0.
fn flour_rows(flours: [Portion]) -> List<Row> {
  proved require (every flour in flours { flour.weight >= 0 }),
    flours.sum(flour => flour.weight.units) > 0
  claim result.sum(row => row.percentage) == 100

  tenths = shares.split(all_flour.units, flours.map(flour => flour.weight.units))
  var rows = List<Row>()
  for index, flour in flours {
    rows.push(Row { ingredient: flour, percentage: Percentage.units(tenths[index]) })
  }

  rows
}

// R6.
fn add_percentage(weight: Grams, total_flour: Grams) -> Percentage {
  require weight >= 0, total_flour > 0

  // The result is within half a tenth of the exact percentage, and above it on a tie.
  claim -total_flour.units
    < 2 * (result.units * total_flour.units - 1000 * weight.units)
    <= total_flour.units

  all_flour.mul_div(weight.units, total_flour.units, :half_up)
    else panic("no ingredient weighs more than the dough")
}

pub fn summarize(mixes: [Mix]) -> Overall {
  portions = mixes.flat_map(mix => mix.portions)
  prove every portion in portions { portion.weight >= 0 }
  merged = ingredients.merge(portions)
  prove every entry in merged { entry.weight >= 0 }
  flours = merged.filter(ingredient => ingredient.kind == :flour)
  total_flour = flours.sum(flour => flour.weight)
  if total_flour == 0 { fail Failure.too_small }

  adds = merged.filter(ingredient => ingredient.kind == :add)
  Overall {
    flours: flour_rows(flours),
    adds: adds.map(add => Row {
      ingredient: add,
      percentage: add_percentage(add.weight, total_flour),
    }),
    total_flour,
  }
}
