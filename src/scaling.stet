// Scales one formula to a dough weight (R1).
part proofs/scaling

import ./amounts { DoughWeight }
import ./formula { Formula, Section, has_distinct_names, is_complete }
import ./mixes { Mix, is_mix_of, portions_in, weight_of, weight_without_uses }
import ./needs { Weights }

// Gives a mix for each section.
pub fn scale(formula: Formula, dough_weight: DoughWeight) -> List<Mix> {
  claim never panics
  claim result.size == formula.sections.size
  claim every i, section in formula.sections { is_mix_of(result[i], section) }

  // R1: the first mix is the dough, and each other weighs just what all of the mixes use of it.
  claim result[0].weight == dough_weight
  claim every i in 1..result.size {
    result[i].weight.units == weight_of(portions_in(result), :use, result[i].name)
  }

  // The ingredients add up to the dough, so nothing is wasted and nothing runs short.
  claim weight_without_uses(portions_in(result)) == dough_weight.units

  var asked: Weights = Map()
  asked[formula.sections[0].name] = dough_weight
  scaled = needs.weigh_all(formula.sections, asked, losses: Map()) catch _ {
    panic("with no losses, no mix outweighs the dough")
  }

  prove every mix in scaled { mix.loss is none }
  proof dough_is_not_used(scaled, formula.sections)
  scaled
}
