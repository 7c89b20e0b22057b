// Formulas that the tests of whole runs share.

pub const plain_dough = "[dough]\nflour 100 wheat\n"

// README.md's loaf.
pub const loaf = """
  [dough]
  flour 100 wheat
  add 60 water
  use 50 levain
  [levain]
  flour 100 rye
  add 100 water

  """

pub const country = """
  [country]
  flour 100 wheat
  add 70 water
  add 2 salt
  use 28 levain
  [levain]
  flour 100 rye
  add 100 water
  use 50 starter
  [starter]
  flour 100 rye
  add 100 water

  """

// This has the same levain and starter as `country`.
pub const rye = """
  [rye loaf]
  flour 100 rye
  add 48 water
  add 2 salt
  use 100 levain
  [levain]
  flour 100 rye
  add 100 water
  use 50.0 starter
  [starter]
  flour 100 rye
  add 100 water

  """

// This can't be in a day with a formula that uses levain.
pub const rye_with_added_levain = "[rye]\nflour 100 rye\nadd 80 water\nadd 20 levain\n"
