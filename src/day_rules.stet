// The spec's rules for a day's weights, for claims to use. None of this is built.
part of day

// The weights that these give are in tenths of a gram.
pub spec fn all_pieces(makes: [Make]) -> Int {
  makes.sum(make => make.count * make.piece_weight.units)
}

pub spec fn pieces_of(makes: [Make], name: Text) -> Int {
  makes.sum(make => if make.name == name { make.count * make.piece_weight.units } else { 0 })
}

// R8: a `make` names the mix, or one of the mixes uses it.
pub spec fn is_called_for(makes: [Make], made_mixes: [Mix], name: Text) -> Bool {
  (any make in makes { make.name == name }) or is_used(made_mixes, name)
}

// P8: there's no `add` and `use` of one name, unless the `add` is in that name's own mix.
pub spec fn adds_no_used_mix(made_mixes: [Mix]) -> Bool {
  every mix in made_mixes {
    every added in mix.portions {
      if added.kind == :add and added.name != mix.name { not is_used(made_mixes, added.name) }
    }
  }
}

// R9: its pieces, and all that the mixes use of it.
pub spec fn need_of(makes: [Make], made_mixes: [Mix], name: Text) -> Int {
  pieces_of(makes, name) + weight_of(portions_in(made_mixes), :use, name)
}
