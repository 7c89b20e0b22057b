part of needs

// The mixes are of sections above `index`, and of every one of those if all are called for.
spec fn are_made_above(made_mixes: [Mix], sections: [Section], index: Int, asked: Weights) -> Bool {
  0 <= index <= sections.size
    and is_each_made_once(made_mixes)
    and (every mix in made_mixes {
      any above in 0..index { is_mix_of(mix, sections[above]) }
    })
    and (not calls_for_all(asked, sections) or has_one_each(made_mixes, sections[..index]))
}

// `needed` has just the sections from `index` on that are called for so far, with their needs.
spec fn is_left_to_make(
  needed: Weights,
  made_mixes: [Mix],
  sections: [Section],
  index: Int,
  asked: Weights,
) -> Bool {
  index >= 0
    and (every _, weight in needed { weight >= 0 })
    and (every name: Text {
      if needed.has(name) {
        any later in index..sections.size { sections[later].name == name }
      }
    })
    and (every name: Text {
      (needed.has(name) or is_made(made_mixes, name))
        == (asked.has(name) or is_used(made_mixes, name))
    })
    and every later in index..sections.size {
      weight_for(needed, sections[later].name) == need_for(asked, made_mixes, sections[later].name)
    }
}

// All that's asked for or lost has either been weighed as an ingredient, or is still needed.
spec fn is_all_accounted_for(needed: Weights, made_mixes: [Mix], asked: Weights) -> Bool {
  weighed = weight_without_uses(portions_in(made_mixes))
  weighed >= 0 and total_of(needed) + weighed == total_of(asked) + all_losses(made_mixes)
}

spec fn have_small_losses(made_mixes: [Mix], losses: Losses) -> Bool {
  every mix in made_mixes {
    0 <= loss_of(mix) <= max_dough_weight.units and (mix.loss is none or losses.has(mix.name))
  }
}

proof fn losses_fit(made_mixes: [Mix], losses: Losses) {
  require is_each_made_once(made_mixes), have_small_losses(made_mixes, losses)
  claim all_losses(made_mixes) <= losses.size * max_dough_weight.units

  lossy = made_mixes.filter(mix => mix.loss is not none)
  pigeonhole(lossy, mix => mix.name, losses.keys())
}

proof fn next_is_needed(
  needed: Weights,
  made_mixes: [Mix],
  sections: [Section],
  index: Int,
  asked: Weights,
) {
  require 0 <= index < sections.size, has_distinct_names(sections)
  require are_made_above(made_mixes, sections, index, asked)
  require is_left_to_make(needed, made_mixes, sections, index, asked)
  claim if calls_for_all(asked, sections) { needed.has(sections[index].name) }

  name = sections[index].name
  prove if calls_for_all(asked, sections) { asked.has(name) or is_used(made_mixes, name) }
}

proof fn uses_are_further_down(mix: Mix, sections: [Section], index: Int) {
  require has_distinct_names(sections), is_complete(sections)
  require 0 <= index < sections.size, is_mix_of(mix, sections[index])
  claim every portion in mix.portions {
    if portion.kind == :use {
      any later in index + 1..sections.size { sections[later].name == portion.name }
    }
  }

  claim every i in 0..=index { weight_of(mix.portions, :use, sections[i].name) == 0 }
}

proof fn needs_grow_by_uses(made_mixes: [Mix], mix: Mix, asked: Weights) {
  claim weight_without_uses(mix.portions) >= 0
  claim portions_in(made_mixes + [mix]) == portions_in(made_mixes) + mix.portions
  claim every name: Text {
    need_for(asked, made_mixes + [mix], name)
      == need_for(asked, made_mixes, name) + weight_of(mix.portions, :use, name)
  }
}
