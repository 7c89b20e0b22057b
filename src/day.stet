// Works out what to mix for a day's orders (R8 and R9).
part day_rules, proofs/day

import ./amounts { Grams, max_dough_weight, max_input_bytes }
import ./book { Book, adds_nothing_used }
import ./formula { Section, has_section }
import ./mixes { Mix, portions_in, weight_of, weight_without_uses }
import ./needs {
  Weights, all_losses, follow_recipes, is_each_made_once, is_made, is_used, meets_need, total_of,
  weight_for,
}
import ./orders { Make, Orders }

fn pieces_by_name(makes: [Make]) -> Weights {
  proved require makes.size <= max_input_bytes
  claim never panics
  claim every _, weight in result { weight >= 0 }
  claim every name: Text {
    result.has(name) == any make in makes { make.name == name }
  }

  claim every name: Text { weight_for(result, name) == pieces_of(makes, name) }
  claim total_of(result) == all_pieces(makes) <= max_all_pieces

  var weights = Map<Text, Grams>()
  for at, make in makes {
    invariant every _, weight in weights { weight >= 0 }
    invariant every name: Text {
      weights.has(name) == any seen in makes[..at] { seen.name == name }
    }

    invariant every name: Text { weight_for(weights, name) == pieces_of(makes[..at], name) }

    invariant total_of(weights) == all_pieces(makes[..at]) <= at * max_make

    weights.get_or_insert(make.name, 0) += Grams.units(make.count * make.piece_weight.units)
  }

  weights
}

// Gives each mix that's made, in the book's order.
pub fn plan(book: Book, orders: Orders) -> List<Mix> {
  spec makes = orders.makes
  proved require every make in makes { has_section(book.sections, make.name) }
  claim never panics

  // R7 and R8: just the mixes that are called for are made, once each, and to their own recipes.
  claim if succeeds {
    every name: Text { is_made(result, name) == is_called_for(makes, result, name) }
  }

  claim if succeeds {
    is_each_made_once(result) and follow_recipes(result, book.sections)
  }

  // R9 and P5: each weighs its pieces, what's used of it and its loss, and is within the limit.
  claim if succeeds {
    every mix in result {
      meets_need(mix, need_of(makes, result, mix.name), orders.losses.get(mix.name))
        and mix.weight <= max_dough_weight
    }
  }

  // P5: the ingredients total the pieces and losses, so nothing is wasted and nothing runs short.
  claim if succeeds {
    weight_without_uses(portions_in(result))
      == all_pieces(makes) + all_losses(result)
      <= Int.max_value()
  }

  // P8: no mix is left short because another takes some of it by an `add`.
  claim if succeeds { adds_no_used_mix(result) }

  made_mixes = needs.weigh_all(book.sections, pieces_by_name(orders.makes), orders.losses)
  proof mixes_add_nothing_used(made_mixes, book.sections)
  made_mixes
}
