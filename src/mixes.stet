// Scales a formula to a dough weight, which gives what to weigh for each mix.
import ./amounts { DoughWeight, Grams }
import ./formula { Formula, Section }
import ./shares
import ./syntax { Kind }

pub data Portion { kind: Kind, name: Text, weight: Grams }

pub type Mix {
  pub readonly name: Text,
  pub readonly weight: Grams,
  pub readonly portions: List<Portion>,
}
  // What's weighed for a mix adds up to the mix's weight.
  claim @portions.sum(portion => portion.weight) == @weight

  // Nobody is told to weigh less than nothing.
  claim every portion in @portions { portion.weight >= 0 }

// R2: the mix has a portion for each of the section's items, in order, and its weight is split
// among them by their own percentages.
pub spec fn is_mix_of(mix: Mix, section: Section) -> Bool {
  mix.name == section.name
    and mix.portions.size == section.items.size
    and (every i, item in section.items {
      mix.portions[i].kind == item.kind and mix.portions[i].name == item.name
    })
    and shares.is_split(
      mix.portions.map(portion => portion.weight.units),
      mix.weight.units,
      section.items.map(item => item.percent.units),
    )
}

// Splits a section's weight among its items, in tenths of a gram (R2).
fn weigh(section: Section, weight: Grams) -> Mix {
  proved require weight >= 0, section.items.size > 0
  claim result.weight == weight and is_mix_of(result, section)

  tenths = shares.split(weight.units, section.items.map(item => item.percent.units))
  var portions = List<Portion>()
  for index, item in section.items {
    portions.push(Portion { kind: item.kind, name: item.name, weight: Grams.units(tenths[index]) })
  }

  prove portions.map(portion => portion.weight.units) == tenths
  Mix { name: section.name, weight, portions }
}

// Gives a mix for each section (R1). A `use` only names a section further down, so each section's
// weight is complete by the time that it's reached.
pub fn scale(formula: Formula, dough_weight: DoughWeight) -> List<Mix> {
  claim result.size == formula.sections.size
  claim every i, section in formula.sections { is_mix_of(result[i], section) }

  var needed = Map<Text, Grams>(), mixes = List<Mix>()
  needed[formula.sections[0].name] = dough_weight
  for index, section in formula.sections {
    invariant mixes.size == index
      and every i in 0..index { is_mix_of(mixes[i], formula.sections[i]) }
    invariant every _, weight in needed { weight >= 0 }

    weight = needed.get(section.name) else panic("a later section is used further up")
    mix = weigh(section, weight)
    for portion in mix.portions {
      if portion.kind == :use { needed.get_or_insert(portion.name, 0) += portion.weight }
    }

    mixes.push(mix)
  }

  mixes
}
