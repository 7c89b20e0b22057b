# bakers

Scales a bread formula with nested preferments to a dough weight. It prints what to weigh for each
mix, and then the overall formula, with all of the flour counted once as 100%.

`stet build -o tmp/bakers` builds it. `bakers GRAMS [FILE]` reads FILE, or else standard input.

    $ cat loaf.txt
    [dough]
    flour 100 wheat
    add 60 water
    use 50 levain   # another section, further down

    [levain]
    flour 100 rye
    add 100 water
    $ tmp/bakers 2100 loaf.txt
    [dough] 2100.0
    flour 1000.0 wheat
    add 600.0 water
    use 500.0 levain
    [levain] 500.0
    flour 250.0 rye
    add 250.0 water
    = overall
    flour 1000.0 80.0% wheat
    flour 250.0 20.0% rye
    add 850.0 68.0% water
    = flour 1250.0

A failure is one line on standard error, such as `line 3: syntax`. The exit code is 2 for bad
arguments or input that can't be read, and otherwise 1. [SPEC.md](SPEC.md) has the format and the
failures, and [NOTES.md](NOTES.md) has the choices that it left open.

## What's proved
- Splitting a total gives one part for each share, and the parts add up to the total (P1). Each part
  is its exact share rounded down, or one more (P2). No part is negative, and a share of zero gets
  nothing.
- The weights in each mix add up to that mix's weight.
- Merging items gives exactly one entry for each kind and name other than a `use`, which weighs the
  sum of the matching items (P3).
- The flours' overall percentages add up to 100.0.
- Given an add's weight and the total flour, its percentage is rounded half up.

## What's only tested
- Against a plain model, on generated formulas: which parts get the leftover tenths, what each
  preferment weighs, that the right numbers reach the steps above, and the order and text of the
  output.
- On generated formulas: the printed overall weights total GRAMS, and the printed flour percentages
  total 100.0 (P4).
- By examples: reading the arguments and the formula, and which failure comes first. Inputs of the
  largest size, 1 MiB, are run through the built program.

Overflow, indexes, and that a split's inputs are nonnegative with a positive sum are checked at run
time wherever they aren't proved.
