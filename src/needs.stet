// Works out how much of each mix is needed, for one formula (R1) or for a day (R8 and R9).
part need_rules, proofs/needs

import ./amounts { Grams, ItemPercent, max_dough_weight }
import ./failures { Failure }
import ./formula { Section, any_lists, has_distinct_names, has_section, is_complete }
import ./mixes { Mix, is_mix_of, matches, portions_in, weight_of, weight_without_uses }

// These go by a section's name.
pub type Weights = Map<Text, Grams>
pub type Losses = Map<Text, ItemPercent>

fn loss_on(need: Grams, percent: ItemPercent) -> Grams {
  proved require 0 <= need <= max_dough_weight
  claim never panics
  claim is_loss_on(result, need.units, percent) and 0 <= result <= max_dough_weight * 100

  Grams.units((need.units * percent.units).ceil_div(100_000))
}

fn weigh_with_loss(section: Section, need: Grams, loss_percent: ItemPercent?) -> Mix {
  proved require need >= 0, section.items.size > 0
  claim never panics

  // It's refused just when the need and its exact loss come to more than the limit.
  spec percent_units = if loss_percent is some(percent) { percent.units } else { 0 }
  claim if need.units * (100_000 + percent_units) > max_dough_weight.units * 100_000 {
    fails Failure.too_heavy
  } else {
    succeeds
  }

  claim if succeeds {
    is_mix_of(result, section) and meets_need(result, need.units, loss_percent)
  }

  claim if succeeds { need <= result.weight <= max_dough_weight }
  claim if succeeds { result.weight.units == need.units + loss_of(result) }
  claim if succeeds { (result.loss is none) == (loss_percent is none) }

  // This comes first, since the loss on a far larger need could overflow.
  if need > max_dough_weight { fail Failure.too_heavy }

  loss = loss_percent.map(percent => loss_on(need, percent))
  weight = need + (loss else 0)
  if weight > max_dough_weight { fail Failure.too_heavy }

  mixes.weigh(section, weight, loss)
}

// Adds what a mix uses of other sections to the weights that are needed of them.
fn record_uses(edit needed: Map<Text, Grams>, mix: Mix) {
  proved require (every _, weight in needed { weight >= 0 }),
    total_of(needed) + mix.weight.units <= Int.max_value()
  claim never panics
  claim every _, weight in needed { weight >= 0 }
  claim every name: Text {
    needed.has(name)
      == ((old needed).has(name) or any portion in mix.portions { matches(portion, :use, name) })
  }

  claim every name: Text {
    weight_for(needed, name) == weight_for(old needed, name) + weight_of(mix.portions, :use, name)
  }

  claim total_of(needed) + weight_without_uses(mix.portions)
    == total_of(old needed) + mix.weight.units

  for at, portion in mix.portions {
    invariant every _, weight in needed { weight >= 0 }
    invariant every name: Text {
      needed.has(name)
        == ((old needed).has(name) or any seen in mix.portions[..at] { matches(seen, :use, name) })
    }

    invariant every name: Text {
      weight_for(needed, name)
        == weight_for(old needed, name) + weight_of(mix.portions[..at], :use, name)
    }

    invariant total_of(needed) + weight_without_uses(mix.portions[..at])
      == total_of(old needed) + mix.portions[..at].sum(seen => seen.weight.units)

    if portion.kind == :use { needed.get_or_insert(portion.name, 0) += portion.weight }
  }
}

// Weighs each mix that's asked for, and all that those use. A `use` only names a section further
// down, so each section's need is complete by the time that it's reached.
pub fn weigh_all(sections: [Section], asked: Weights, losses: Losses) -> List<Mix> {
  proved require can_weigh(sections, asked, losses)
  claim never panics
  claim if succeeds {
    are_called_for(result, sections, asked) and meet_needs(result, asked, losses)
  }

  // Nothing is wasted and nothing runs short.
  claim if succeeds {
    weight_without_uses(portions_in(result))
      == total_of(asked) + all_losses(result)
      <= Int.max_value()
  }

  // A single formula relies on these two.
  claim if losses.size == 0 and total_of(asked) <= max_dough_weight.units { succeeds }
  claim if succeeds and calls_for_all(asked, sections) { has_one_each(result, sections) }

  // This only holds the mixes that are to be made, and haven't been weighed yet.
  var needed = copy asked, made_mixes = List<Mix>()
  for index, section in sections {
    invariant are_made_above(made_mixes, sections, index, asked)
    invariant meet_needs(made_mixes, asked, losses) and have_small_losses(made_mixes, losses)
    invariant is_left_to_make(needed, made_mixes, sections, index, asked)
    invariant is_all_accounted_for(needed, made_mixes, asked)

    proof losses_fit(made_mixes, losses)
    proof next_is_needed(needed, made_mixes, sections, index, asked)
    need = needed.swap_remove(section.name) else continue
    mix = weigh_with_loss(section, need, losses.get(section.name))
    proof uses_are_further_down(mix, sections, index)
    proof needs_grow_by_uses(made_mixes, mix, asked)
    record_uses(edit needed, mix)
    made_mixes.push(mix)
  }

  prove needed.size == 0
  proof losses_fit(made_mixes, losses)
  made_mixes
}
