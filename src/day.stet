// Works out what to mix for a day's orders (R8 and R9), and all that goes into it.
part proofs/day

import ./amounts { Grams, ItemPercent, max_dough_weight, max_input_bytes }
import ./book { Book, adds_nothing_used }
import ./failures { Failure }
import ./formula { Section, has_section }
import ./ingredients
import ./mixes { Mix, Portion, is_mix_of, matches, weight_of, weight_without_uses }
import ./orders { Make, Orders }

// A mix that's made. Its weight includes the loss, which is none if it has no `loss` line.
pub data MadeMix { mix: Mix, loss: Grams? }

// A row for each ingredient, with the flours first, and the sum of those rows.
pub data Totals { rows: List<Portion>, weight: Grams }

// The weights that these give are in tenths of a gram.
pub spec fn all_pieces(makes: [Make]) -> Int {
  makes.sum(make => make.count * make.piece_weight.units)
}

pub spec fn pieces_of(makes: [Make], name: Text) -> Int {
  makes.sum(make => if make.name == name { make.count * make.piece_weight.units } else { 0 })
}

pub spec fn loss_of(made: MadeMix) -> Int { (made.loss else 0).units }
pub spec fn all_losses(made_mixes: [MadeMix]) -> Int { made_mixes.sum(made => loss_of(made)) }

pub spec fn portions_of(made_mixes: [MadeMix]) -> [Portion] {
  made_mixes.flat_map(made => made.mix.portions)
}

// R8: a `make` names the mix, or one of the mixes uses it.
pub spec fn is_called_for(makes: [Make], made_mixes: [MadeMix], name: Text) -> Bool {
  (any make in makes { make.name == name })
    or any portion in portions_of(made_mixes) { matches(portion, :use, name) }
}

pub spec fn is_made(made_mixes: [MadeMix], name: Text) -> Bool {
  any made in made_mixes { made.mix.name == name }
}

pub spec fn is_each_made_once(made_mixes: [MadeMix]) -> Bool {
  every i in 0..made_mixes.size {
    every j in 0..i { made_mixes[j].mix.name != made_mixes[i].mix.name }
  }
}

// P8: there's no `add` and `use` of one name, unless the `add` is in that name's own mix.
pub spec fn adds_no_used_mix(made_mixes: [MadeMix]) -> Bool {
  every made in made_mixes {
    every added in made.mix.portions {
      if added.kind == :add and added.name != made.mix.name {
        not any used in portions_of(made_mixes) { matches(used, :use, added.name) }
      }
    }
  }
}

// R9: its pieces, and all that the mixes use of it.
pub spec fn need_of(makes: [Make], made_mixes: [MadeMix], name: Text) -> Int {
  pieces_of(makes, name) + weight_of(portions_of(made_mixes), :use, name)
}

// R9: the loss is the least whole number of tenths that covers its percentage of the need.
pub spec fn is_loss_on(loss: Grams?, need: Int, percent: ItemPercent?) -> Bool {
  asked = percent else return loss is none
  loss is some(weight) and 0 <= weight.units * 100_000 - need * asked.units < 100_000
}

// R9: the mix weighs the need plus the loss on that need.
pub spec fn meets_need(made: MadeMix, need: Int, loss_percent: ItemPercent?) -> Bool {
  opaque
  made.mix.weight.units == need + loss_of(made) and is_loss_on(made.loss, need, loss_percent)
}

fn pieces_by_name(makes: [Make]) -> Map<Text, Grams> {
  proved require makes.size <= max_input_bytes
  claim never panics
  claim every _, weight in result { weight >= 0 }
  claim every name: Text {
    result.has(name) == any make in makes { make.name == name }
  }

  claim every name: Text { (result.get(name) else 0).units == pieces_of(makes, name) }
  claim result.values().sum(weight => weight.units) == all_pieces(makes) <= max_all_pieces

  var weights = Map<Text, Grams>()
  for at, make in makes {
    invariant every _, weight in weights { weight >= 0 }
    invariant every name: Text {
      weights.has(name) == any seen in makes[..at] { seen.name == name }
    }

    invariant every name: Text {
      (weights.get(name) else 0).units == pieces_of(makes[..at], name)
    }

    invariant weights.values().sum(weight => weight.units)
      == all_pieces(makes[..at])
      <= at * max_make

    weights.get_or_insert(make.name, 0) += Grams.units(make.count * make.piece_weight.units)
  }

  weights
}

fn loss_on(need: Grams, percent: ItemPercent) -> Grams {
  proved require 0 <= need <= max_dough_weight
  claim never panics
  claim is_loss_on(result, need.units, percent) and 0 <= result <= max_dough_weight * 100

  Grams.units((need.units * percent.units).ceil_div(100_000))
}

fn weigh_with_loss(section: Section, need: Grams, loss_percent: ItemPercent?) -> MadeMix {
  proved require need >= 0, section.items.size > 0
  claim never panics

  // It's refused just when the need and its exact loss come to more than the limit.
  spec percent_units = if loss_percent is some(percent) { percent.units } else { 0 }
  claim if need.units * (100_000 + percent_units) > max_dough_weight.units * 100_000 {
    fails Failure.too_heavy
  } else {
    succeeds
  }

  claim if succeeds {
    is_mix_of(result.mix, section) and meets_need(result, need.units, loss_percent)
  }

  claim if succeeds { need <= result.mix.weight <= max_dough_weight }
  claim if succeeds { result.mix.weight.units == need.units + loss_of(result) }
  claim if succeeds { (result.loss is none) == (loss_percent is none) }

  // This comes first, since the loss on a far larger need could overflow.
  if need > max_dough_weight { fail Failure.too_heavy }

  loss = loss_percent.map(percent => loss_on(need, percent))
  weight = need + (loss else 0)
  if weight > max_dough_weight { fail Failure.too_heavy }

  MadeMix { mix: mixes.weigh(section, weight), loss }
}

// Gives each mix that's made, in the book's order. A `use` only names a section further down, so
// each section's need is complete by the time that it's reached.
pub fn plan(book: Book, orders: Orders) -> List<MadeMix> {
  spec makes = orders.makes
  proved require every make in makes { has_section(book.sections, make.name) }
  claim never panics

  // R7 and R8: just the mixes that are called for are made, once each, and to their own recipes.
  claim if succeeds {
    every name: Text { is_made(result, name) == is_called_for(makes, result, name) }
  }

  claim if succeeds { is_each_made_once(result) }
  claim if succeeds {
    every made in result {
      any section in book.sections { is_mix_of(made.mix, section) }
    }
  }

  // R9 and P5: each weighs its pieces, what's used of it and its loss, and is within the limit.
  claim if succeeds {
    every made in result {
      meets_need(made, need_of(makes, result, made.mix.name), orders.losses.get(made.mix.name))
        and made.mix.weight <= max_dough_weight
    }
  }

  // P5: the ingredients total the pieces and losses, so nothing is wasted and nothing runs short.
  claim if succeeds {
    weight_without_uses(portions_of(result))
      == all_pieces(makes) + all_losses(result)
      <= Int.max_value()
  }

  // P8: no mix is left short because another takes some of it by an `add`.
  claim if succeeds { adds_no_used_mix(result) }

  spec sections = book.sections

  // This only holds the mixes that are to be made, and haven't been weighed yet.
  var needed = pieces_by_name(orders.makes), made_mixes = List<MadeMix>()
  for index, section in book.sections {
    invariant every _, weight in needed { weight >= 0 }
    invariant is_each_made_once(made_mixes)
    invariant every made in made_mixes {
      any above in 0..index { is_mix_of(made.mix, sections[above]) }
    }

    invariant every name: Text {
      if needed.has(name) {
        any later in index..sections.size { sections[later].name == name }
      }
    }

    invariant every name: Text {
      (needed.has(name) or is_made(made_mixes, name)) == is_called_for(makes, made_mixes, name)
    }

    invariant every later in index..sections.size {
      (needed.get(sections[later].name) else 0).units
        == need_of(makes, made_mixes, sections[later].name)
    }

    invariant every made in made_mixes {
      meets_need(made, need_of(makes, made_mixes, made.mix.name), orders.losses.get(made.mix.name))
    }

    invariant every made in made_mixes {
      made.mix.weight <= max_dough_weight and has_small_loss(made, orders)
    }

    invariant weight_without_uses(portions_of(made_mixes)) >= 0
    invariant needed.values().sum(weight => weight.units)
        + weight_without_uses(portions_of(made_mixes))
      == all_pieces(makes) + all_losses(made_mixes)

    proof losses_fit(made_mixes, orders)
    need = needed.swap_remove(section.name) else continue
    made = weigh_with_loss(section, need, orders.losses.get(section.name))
    prove every portion in made.mix.portions {
      if portion.kind == :use {
        any later in index + 1..sections.size { sections[later].name == portion.name }
      }
    }

    prove every i in 0..=index { weight_of(made.mix.portions, :use, sections[i].name) == 0 }
    prove weight_without_uses(made.mix.portions) >= 0
    prove portions_of(made_mixes + [made]) == portions_of(made_mixes) + made.mix.portions
    prove every name: Text {
      need_of(makes, made_mixes + [made], name)
        == need_of(makes, made_mixes, name) + weight_of(made.mix.portions, :use, name)
    }

    mixes.add_uses(edit needed, made.mix)
    made_mixes.push(made)
  }

  prove needed.size == 0
  proof losses_fit(made_mixes, orders)
  proof mixes_add_nothing_used(made_mixes, sections)
  made_mixes
}

pub fn add_up(made_mixes: [MadeMix]) -> Totals {
  spec weighed = portions_of(made_mixes)
  proved require weight_without_uses(weighed) <= Int.max_value()
  claim never panics

  // R4: each ingredient has one row, with all of its weight, and there are no other rows.
  claim every portion in weighed {
    portion.kind == :use or any row in result.rows { matches(row, portion.kind, portion.name) }
  }

  claim every i in 0..result.rows.size {
    every j in 0..i {
      not matches(result.rows[j], result.rows[i].kind, result.rows[i].name)
    }
  }

  claim every row in result.rows {
    row.kind != :use
      and row.weight.units == weight_of(weighed, row.kind, row.name)
      and any portion in weighed { matches(portion, row.kind, row.name) }
  }

  // No weight is lost or counted twice.
  claim result.weight.units
    == result.rows.sum(row => row.weight.units)
    == weight_without_uses(weighed)

  portions = made_mixes.flat_map(made => made.mix.portions)
  prove every portion in portions { portion.weight >= 0 }
  merged = ingredients.merge(portions)
  prove every entry in merged { entry.weight >= 0 }
  rows = merged.filter(row => row.kind == :flour) + merged.filter(row => row.kind == :add)
  prove every row in rows { row.weight >= 0 }
  prove rows.sum(row => row.weight.units) == merged.sum(row => row.weight.units)
  Totals { rows, weight: Grams.units(rows.sum(row => row.weight.units)) }
}
