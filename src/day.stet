// Works out what to mix for a day's orders (R8 and R9).
part day_rules, proofs/day

import ./amounts { Grams, ItemPercent, max_dough_weight, max_input_bytes }
import ./book { Book, adds_nothing_used }
import ./failures { Failure }
import ./formula { Section, has_section }
import ./mixes { Mix, Portion, is_mix_of, matches, portions_in, weight_of, weight_without_uses }
import ./orders { Make, Orders }

fn pieces_by_name(makes: [Make]) -> Map<Text, Grams> {
  proved require makes.size <= max_input_bytes
  claim never panics
  claim every _, weight in result { weight >= 0 }
  claim every name: Text {
    result.has(name) == any make in makes { make.name == name }
  }

  claim every name: Text { (result.get(name) else 0).units == pieces_of(makes, name) }
  claim result.values().sum(weight => weight.units) == all_pieces(makes) <= max_all_pieces

  var weights = Map<Text, Grams>()
  for at, make in makes {
    invariant every _, weight in weights { weight >= 0 }
    invariant every name: Text {
      weights.has(name) == any seen in makes[..at] { seen.name == name }
    }

    invariant every name: Text {
      (weights.get(name) else 0).units == pieces_of(makes[..at], name)
    }

    invariant weights.values().sum(weight => weight.units)
      == all_pieces(makes[..at])
      <= at * max_make

    weights.get_or_insert(make.name, 0) += Grams.units(make.count * make.piece_weight.units)
  }

  weights
}

fn loss_on(need: Grams, percent: ItemPercent) -> Grams {
  proved require 0 <= need <= max_dough_weight
  claim never panics
  claim is_loss_on(result, need.units, percent) and 0 <= result <= max_dough_weight * 100

  Grams.units((need.units * percent.units).ceil_div(100_000))
}

fn weigh_with_loss(section: Section, need: Grams, loss_percent: ItemPercent?) -> Mix {
  proved require need >= 0, section.items.size > 0
  claim never panics

  // It's refused just when the need and its exact loss come to more than the limit.
  spec percent_units = if loss_percent is some(percent) { percent.units } else { 0 }
  claim if need.units * (100_000 + percent_units) > max_dough_weight.units * 100_000 {
    fails Failure.too_heavy
  } else {
    succeeds
  }

  claim if succeeds {
    is_mix_of(result, section) and meets_need(result, need.units, loss_percent)
  }

  claim if succeeds { need <= result.weight <= max_dough_weight }
  claim if succeeds { result.weight.units == need.units + loss_of(result) }
  claim if succeeds { (result.loss is none) == (loss_percent is none) }

  // This comes first, since the loss on a far larger need could overflow.
  if need > max_dough_weight { fail Failure.too_heavy }

  loss = loss_percent.map(percent => loss_on(need, percent))
  weight = need + (loss else 0)
  if weight > max_dough_weight { fail Failure.too_heavy }

  mixes.weigh(section, weight, loss)
}

// Gives each mix that's made, in the book's order. A `use` only names a section further down, so
// each section's need is complete by the time that it's reached.
pub fn plan(book: Book, orders: Orders) -> List<Mix> {
  spec makes = orders.makes
  proved require every make in makes { has_section(book.sections, make.name) }
  claim never panics

  // R7 and R8: just the mixes that are called for are made, once each, and to their own recipes.
  claim if succeeds {
    every name: Text { is_made(result, name) == is_called_for(makes, result, name) }
  }

  claim if succeeds { is_each_made_once(result) }
  claim if succeeds {
    every mix in result {
      any section in book.sections { is_mix_of(mix, section) }
    }
  }

  // R9 and P5: each weighs its pieces, what's used of it and its loss, and is within the limit.
  claim if succeeds {
    every mix in result {
      meets_need(mix, need_of(makes, result, mix.name), orders.losses.get(mix.name))
        and mix.weight <= max_dough_weight
    }
  }

  // P5: the ingredients total the pieces and losses, so nothing is wasted and nothing runs short.
  claim if succeeds {
    weight_without_uses(portions_in(result))
      == all_pieces(makes) + all_losses(result)
      <= Int.max_value()
  }

  // P8: no mix is left short because another takes some of it by an `add`.
  claim if succeeds { adds_no_used_mix(result) }

  spec sections = book.sections

  // This only holds the mixes that are to be made, and haven't been weighed yet.
  var needed = pieces_by_name(orders.makes), made_mixes = List<Mix>()
  for index, section in book.sections {
    invariant every _, weight in needed { weight >= 0 }
    invariant is_each_made_once(made_mixes)
    invariant every mix in made_mixes {
      any above in 0..index { is_mix_of(mix, sections[above]) }
    }

    invariant every name: Text {
      if needed.has(name) {
        any later in index..sections.size { sections[later].name == name }
      }
    }

    invariant every name: Text {
      (needed.has(name) or is_made(made_mixes, name)) == is_called_for(makes, made_mixes, name)
    }

    invariant every later in index..sections.size {
      (needed.get(sections[later].name) else 0).units
        == need_of(makes, made_mixes, sections[later].name)
    }

    invariant every mix in made_mixes {
      meets_need(mix, need_of(makes, made_mixes, mix.name), orders.losses.get(mix.name))
    }

    invariant every mix in made_mixes {
      mix.weight <= max_dough_weight and has_small_loss(mix, orders)
    }

    invariant weight_without_uses(portions_in(made_mixes)) >= 0
    invariant needed.values().sum(weight => weight.units)
        + weight_without_uses(portions_in(made_mixes))
      == all_pieces(makes) + all_losses(made_mixes)

    proof losses_fit(made_mixes, orders)
    need = needed.swap_remove(section.name) else continue
    mix = weigh_with_loss(section, need, orders.losses.get(section.name))
    prove every portion in mix.portions {
      if portion.kind == :use {
        any later in index + 1..sections.size { sections[later].name == portion.name }
      }
    }

    prove every i in 0..=index { weight_of(mix.portions, :use, sections[i].name) == 0 }
    prove weight_without_uses(mix.portions) >= 0
    prove portions_in(made_mixes + [mix]) == portions_in(made_mixes) + mix.portions
    prove every name: Text {
      need_of(makes, made_mixes + [mix], name)
        == need_of(makes, made_mixes, name) + weight_of(mix.portions, :use, name)
    }

    mixes.add_uses(edit needed, mix)
    made_mixes.push(mix)
  }

  prove needed.size == 0
  proof losses_fit(made_mixes, orders)
  proof mixes_add_nothing_used(made_mixes, sections)
  made_mixes
}
