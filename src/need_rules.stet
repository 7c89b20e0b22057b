// The spec's rules for how much of each mix is made, for claims to use. None of this is built.
part of needs

// The weights that these give are in tenths of a gram.
pub spec fn weight_for(weights: Weights, name: Text) -> Int { (weights.get(name) else 0).units }
pub spec fn total_of(weights: Weights) -> Int { weights.values().sum(weight => weight.units) }
pub spec fn loss_of(mix: Mix) -> Int { (mix.loss else 0).units }
pub spec fn all_losses(made_mixes: [Mix]) -> Int { made_mixes.sum(mix => loss_of(mix)) }

pub spec fn is_made(made_mixes: [Mix], name: Text) -> Bool {
  any mix in made_mixes { mix.name == name }
}

pub spec fn is_each_made_once(made_mixes: [Mix]) -> Bool {
  every i in 0..made_mixes.size {
    every j in 0..i { made_mixes[j].name != made_mixes[i].name }
  }
}

pub spec fn is_used(made_mixes: [Mix], name: Text) -> Bool {
  any portion in portions_in(made_mixes) { matches(portion, :use, name) }
}

pub spec fn follow_recipes(made_mixes: [Mix], sections: [Section]) -> Bool {
  every mix in made_mixes {
    any section in sections { is_mix_of(mix, section) }
  }
}

// True if each section is asked for, or is used by one above it.
pub spec fn calls_for_all(asked: Weights, sections: [Section]) -> Bool {
  every index, section in sections {
    asked.has(section.name) or any_lists(sections[..index], :use, section.name)
  }
}

// R1 and R9: what's asked for of a mix, and all that the mixes use of it.
pub spec fn need_for(asked: Weights, made_mixes: [Mix], name: Text) -> Int {
  weight_for(asked, name) + weight_of(portions_in(made_mixes), :use, name)
}

// R9: the loss is the least whole number of tenths that covers its percentage of the need.
pub spec fn is_loss_on(loss: Grams?, need: Int, percent: ItemPercent?) -> Bool {
  asked = percent else return loss is none
  loss is some(weight) and 0 <= weight.units * 100_000 - need * asked.units < 100_000
}

// R9: the mix weighs the need plus the loss on that need.
pub spec fn meets_need(mix: Mix, need: Int, loss_percent: ItemPercent?) -> Bool {
  opaque
  mix.weight.units == need + loss_of(mix) and is_loss_on(mix.loss, need, loss_percent)
}

// R9 and P5: each weighs its need and its loss, and is within the limit.
pub spec fn meet_needs(made_mixes: [Mix], asked: Weights, losses: Losses) -> Bool {
  every mix in made_mixes {
    meets_need(mix, need_for(asked, made_mixes, mix.name), losses.get(mix.name))
      and mix.weight <= max_dough_weight
  }
}

// R8: these are just the mixes that are asked for or used, once each and to their own recipes.
pub spec fn are_called_for(made_mixes: [Mix], sections: [Section], asked: Weights) -> Bool {
  is_each_made_once(made_mixes) and follow_recipes(made_mixes, sections) and every name: Text {
    is_made(made_mixes, name) == (asked.has(name) or is_used(made_mixes, name))
  }
}

// True if there's a mix for each section, in order.
pub spec fn has_one_each(made_mixes: [Mix], sections: [Section]) -> Bool {
  made_mixes.size == sections.size
    and every i, section in sections { is_mix_of(made_mixes[i], section) }
}

// True if all that's asked for or used has one section, and no sum of weights can overflow.
pub spec fn can_weigh(sections: [Section], asked: Weights, losses: Losses) -> Bool {
  has_distinct_names(sections)
    and is_complete(sections)
    and (every name, weight in asked { has_section(sections, name) and weight >= 0 })
    and total_of(asked) + (losses.size + 1) * max_dough_weight.units <= Int.max_value()
}
