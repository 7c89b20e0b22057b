// Scales a formula to a dough weight, which gives what to weigh for each mix.
import ./amounts { DoughWeight, Grams }
import ./formula { Formula, Section }
import ./shares
import ./syntax { Kind }

pub data Portion { kind: Kind, name: Text, weight: Grams }

pub type Mix {
  pub readonly name: Text,
  pub readonly weight: Grams,
  pub readonly portions: List<Portion>,
}
  // What's weighed for a mix adds up to the mix's weight.
  claim @portions.sum(portion => portion.weight) == @weight

// Splits a section's weight among its items, in tenths of a gram (R2).
fn weigh(section: Section, weight: Grams) -> Mix {
  tenths = shares.split(weight.units, section.items.map(item => item.percent.units))
  var portions = List<Portion>()
  for index, item in section.items {
    portions.push(Portion { kind: item.kind, name: item.name, weight: Grams.units(tenths[index]) })
  }

  Mix { name: section.name, weight, portions }
}

// Gives a mix for each section (R1). A `use` only names a section further down, so each section's
// weight is complete by the time that it's reached.
pub fn scale(formula: Formula, dough_weight: DoughWeight) -> List<Mix> {
  var needed = Map<Text, Grams>(), mixes = List<Mix>()
  needed[formula.sections[0].name] = dough_weight
  for section in formula.sections {
    weight = needed.get(section.name) else panic("a later section is used further up")
    mix = weigh(section, weight)
    for portion in mix.portions {
      if portion.kind == :use { needed.get_or_insert(portion.name, 0) += portion.weight }
    }

    mixes.push(mix)
  }

  mixes
}
