// The spec's rules for a day's weights, for claims to use. None of this is built.
part of day

// The weights that these give are in tenths of a gram.
pub spec fn all_pieces(makes: [Make]) -> Int {
  makes.sum(make => make.count * make.piece_weight.units)
}

pub spec fn pieces_of(makes: [Make], name: Text) -> Int {
  makes.sum(make => if make.name == name { make.count * make.piece_weight.units } else { 0 })
}

pub spec fn loss_of(mix: Mix) -> Int { (mix.loss else 0).units }
pub spec fn all_losses(made_mixes: [Mix]) -> Int { made_mixes.sum(mix => loss_of(mix)) }

// R8: a `make` names the mix, or one of the mixes uses it.
pub spec fn is_called_for(makes: [Make], made_mixes: [Mix], name: Text) -> Bool {
  (any make in makes { make.name == name })
    or any portion in portions_in(made_mixes) { matches(portion, :use, name) }
}

pub spec fn is_made(made_mixes: [Mix], name: Text) -> Bool {
  any mix in made_mixes { mix.name == name }
}

pub spec fn is_each_made_once(made_mixes: [Mix]) -> Bool {
  every i in 0..made_mixes.size {
    every j in 0..i { made_mixes[j].name != made_mixes[i].name }
  }
}

// P8: there's no `add` and `use` of one name, unless the `add` is in that name's own mix.
pub spec fn adds_no_used_mix(made_mixes: [Mix]) -> Bool {
  every mix in made_mixes {
    every added in mix.portions {
      if added.kind == :add and added.name != mix.name {
        not any used in portions_in(made_mixes) { matches(used, :use, added.name) }
      }
    }
  }
}

// R9: its pieces, and all that the mixes use of it.
pub spec fn need_of(makes: [Make], made_mixes: [Mix], name: Text) -> Int {
  pieces_of(makes, name) + weight_of(portions_in(made_mixes), :use, name)
}

// R9: the loss is the least whole number of tenths that covers its percentage of the need.
pub spec fn is_loss_on(loss: Grams?, need: Int, percent: ItemPercent?) -> Bool {
  asked = percent else return loss is none
  loss is some(weight) and 0 <= weight.units * 100_000 - need * asked.units < 100_000
}

// R9: the mix weighs the need plus the loss on that need.
pub spec fn meets_need(mix: Mix, need: Int, loss_percent: ItemPercent?) -> Bool {
  opaque
  mix.weight.units == need + loss_of(mix) and is_loss_on(mix.loss, need, loss_percent)
}
