// The overall formula, in which all of the flour counts once as 100%.
import ./amounts { Grams, max_dough_weight }
import ./failures { Failure }
import ./ingredients { flour_weight, lists_each_once }
import ./mixes { Mix, Portion, matches, portions_in, weight_of, weight_without_uses }
import ./shares
import ./syntax { Kind }

// A percentage of the total flour, as it's printed.
pub type PrintedPercent = Decimal(1)

pub data Row { ingredient: Portion, percentage: PrintedPercent }
pub data Overall { flours: List<Row>, adds: List<Row>, total_flour: Grams }

const all_flour: PrintedPercent = 100

// R5: the rows split 100.0 by their own weights.
pub spec fn splits_all_flour(rows: [Row]) -> Bool {
  shares.is_split(
    rows.map(row => row.percentage.units),
    1000,
    rows.map(row => row.ingredient.weight.units),
  )
}

// R6: the percentage is within half a tenth of the exact one, and above it on a tie.
pub spec fn is_percentage_of(
  percentage: PrintedPercent,
  weight: Grams,
  total_flour: Grams,
) -> Bool {
  -total_flour.units
    < 2 * (percentage.units * total_flour.units - 1000 * weight.units)
    <= total_flour.units
}

pub spec fn ingredients_in(rows: [Row]) -> [Portion] { rows.map(row => row.ingredient) }

// In tenths of a gram.
pub spec fn weight_in(rows: [Row]) -> Int { rows.sum(row => row.ingredient.weight.units) }

// R5. The percentages are split, since rounding each one alone could miss 100.0.
fn rows_for_flours(flours: [Portion]) -> List<Row> {
  proved require (every flour in flours { flour.weight >= 0 }),
    flours.sum(flour => flour.weight.units) > 0
  claim result.sum(row => row.percentage) == 100
  claim ingredients_in(result) == flours and splits_all_flour(result)
  claim weight_in(result) == flours.sum(flour => flour.weight.units)

  tenths = shares.split(all_flour.units, flours.map(flour => flour.weight.units))
  var rows = List<Row>()
  for index, flour in flours {
    rows.push(Row { ingredient: flour, percentage: PrintedPercent.units(tenths[index]) })
  }

  prove rows.map(row => row.percentage.units) == tenths
  prove rows.map(row => row.ingredient.weight.units) == flours.map(flour => flour.weight.units)
  rows
}

// R6.
fn percent_of_flour(weight: Grams, total_flour: Grams) -> PrintedPercent {
  require weight >= 0, total_flour > 0
  claim is_percentage_of(result, weight, total_flour)

  all_flour.mul_div(weight.units, total_flour.units, :half_up)
    else panic("no ingredient weighs more than the dough")
}

fn rows_for_adds(adds: [Portion], total_flour: Grams) -> List<Row> {
  proved require total_flour > 0, every add in adds { 0 <= add.weight <= max_dough_weight }
  claim never panics
  claim ingredients_in(result) == adds
  claim weight_in(result) == adds.sum(add => add.weight.units)
  claim every row in result {
    is_percentage_of(row.percentage, row.ingredient.weight, total_flour)
  }

  adds.map(add => Row { ingredient: add, percentage: percent_of_flour(add.weight, total_flour) })
}

pub fn summarize(mixes: [Mix]) -> Overall {
  spec weighed = portions_in(mixes)
  proved require weight_without_uses(weighed) <= max_dough_weight.units
  claim never panics
  claim if flour_weight(weighed) == 0 { fails Failure.too_small } else { succeeds }

  claim if succeeds {
    lists_each_once(ingredients_in(result.flours), :flour, weighed)
  }

  claim if succeeds { lists_each_once(ingredients_in(result.adds), :add, weighed) }

  // No weight is lost or counted twice.
  claim if succeeds {
    weight_in(result.flours) + weight_in(result.adds) == weight_without_uses(weighed)
  }

  // The total flour is all of the flour in every mix, and each percentage is of that same total.
  claim if succeeds {
    result.total_flour.units == flour_weight(weighed) == weight_in(result.flours)
  }

  claim if succeeds { splits_all_flour(result.flours) }
  claim if succeeds { result.flours.sum(row => row.percentage) == 100 }
  claim if succeeds {
    every row in result.adds {
      is_percentage_of(row.percentage, row.ingredient.weight, result.total_flour)
    }
  }

  totals = ingredients.add_up(mixes)
  total_flour = totals.total_flour
  if total_flour == 0 { fail Failure.too_small }

  Overall {
    flours: rows_for_flours(totals.flours),
    adds: rows_for_adds(totals.adds, total_flour),
    total_flour,
  }
}
