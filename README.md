# bakers

`bakers` tells you what to weigh when you make bread. You give it a formula in baker's percentages
and the weight of dough that you want. It gives you the grams of each ingredient, for the dough and
for each preferment, such as a levain, that goes into it. It can also plan a whole day's bake from
several formulas.

To build it, run `stet build -o tmp/bakers` in this folder.

## Writing a formula
A formula is a text file. To follow the examples, save this one as `loaf.txt`:

    [dough]
    flour 100 wheat
    add 60 water
    use 50 levain   # another section, further down

    [levain]
    flour 100 rye
    add 100 water

A name in square brackets starts a section, which is the recipe for one mix. The first section is
the dough. Each line under it is an item, which has a kind, a percentage and a name:
- `flour` is one of that mix's flours.
- `add` is any other ingredient.
- `use` is another mix, whose section has to be further down. Each section after the first has to be
  used in this way.

The numbers are percentages of the section's own flour, so **a section's flours have to total 100**.
For each 100 g of wheat, this dough takes 60 g of water and 50 g of levain, and the levain is equal
weights of rye and water. For two flours, you could write `flour 80 wheat` and `flour 20 spelt`. A
later section, such as a soaker, may have no flour, and then its numbers are just proportions.

Write a percentage without a `%`, and with decimals for any fraction, as in `add 1.5 yeast`. Both
`add 1 1/2 yeast` and `add 1 ½ yeast` are refused, since the fraction would become part of the name.
`00 flour` and `50/50 blend` are good names, and a section may be called `[1/2 sheet]`.

A `#` starts a comment, so it can't be part of a name. A line such as `flour 100 blend #1`, whose
first `#` has a digit right after it, is refused, so write `blend 1`. On a line of its own,
`#1 oven` is just a comment.

If you paste text from elsewhere, its no-break, thin and wide spaces count as plain ones. A line is
refused if it has a control character other than a tab, a line or paragraph separator, a zero-width
space or a stray byte order mark, even in a comment.

## Scaling a formula
Run `bakers GRAMS FILE`, where GRAMS is the weight of dough that you want. If you leave out FILE, it
reads the formula from standard input.

    $ tmp/bakers 2100 loaf.txt
    [dough] 2100.0
    flour 1000.0 wheat
    add 600.0 water
    use 500.0 levain
    [levain] 500.0
    flour 250.0 rye
    add 250.0 water
    = overall
    flour 1000.0 80.0% wheat
    flour 250.0 20.0% rye
    add 850.0 68.0% water
    = flour 1250.0

It first lists what to weigh for each mix, in grams. The lines after `= overall` add up each
ingredient over all of the mixes, and count all of the flour as 100%. So with its levain, this loaf
has 1250 g of flour and 68% water.

## Planning a day
List what you want to bake in an orders file. Save this one as `orders.txt`:

    make 2 1000 dough   # two pieces of 1000 g
    make 1 100 levain   # kept back
    loss 5 dough        # mix 5% more than is needed

A `make` line asks for a number of pieces of one weight, from any section. A `loss` line allows for
what sticks to that mix's bowl. Names and comments are written as they are in a formula.

Then run `bakers day`, with the orders first and one or more formulas after them:

    $ tmp/bakers day orders.txt loaf.txt
    [dough] 2100.0
    flour 1000.0 wheat
    add 600.0 water
    use 500.0 levain
    = make 2 1000.0
    = loss 100.0
    [levain] 600.0
    flour 300.0 rye
    add 300.0 water
    = make 1 100.0
    = into 500.0 dough
    = ingredients
    flour 1000.0 wheat
    flour 300.0 rye
    add 900.0 water
    = total 2200.0

The sheet lists what to weigh for each mix, and then where that mix goes. Here 100 g of the levain
is kept back, and 500 g goes into the dough. It ends with all of the ingredients for the day.

### Loss
A loss is added to the need, and isn't a share of what's mixed. So `make 100 1000 dough` with
`loss 5 dough` mixes 105000 g. If 5% of that sticks to the bowl, you're 250 g short, and it takes
`loss 5.264 dough` to cover it.

### Batches
If a mix is too big for your mixer, a `batches` line divides it:

    $ echo 'batches 2 dough' >> orders.txt
    $ tmp/bakers day orders.txt loaf.txt
    [dough] 2100.0
    flour 1000.0 wheat
    add 600.0 water
    use 500.0 levain
    = make 2 1000.0
    = loss 100.0
    = batch 1 1050.0
    flour 500.0 wheat
    add 300.0 water
    use 250.0 levain
    = batch 2 1050.0
    flour 500.0 wheat
    add 300.0 water
    use 250.0 levain
    [levain] 600.0
    flour 300.0 rye
    add 300.0 water
    = make 1 100.0
    = into 500.0 dough
    = ingredients
    flour 1000.0 wheat
    flour 300.0 rye
    add 900.0 water
    = total 2200.0

If an item doesn't divide evenly, its spare tenths of a gram go to the earliest batches. A batch
weighs the sum of its items, so the first can outweigh the last by 0.1 g for each item.

### Several formulas
Sections of one name in several files are one mix, which is made once. So they have to have the same
items and percentages, in the same order. Give each different dough its own name.

Writing `add 20 levain` doesn't have any more levain made, as a `use` does. So if a day's formulas
have both an `add` and a `use` of one name, the later line is refused as a `conflict`, whatever is
ordered. `[levain]` itself may still hold yesterday's `add 20 levain`. Scaling one formula doesn't
make this check.

## When something is wrong
If a file has a mistake, you get no weights. One line on standard error names the first mistake, such
as `line 3: syntax` for a line that isn't written as above. When you plan a day, the file's name
comes first, as in `orders.txt: line 3: unknown` for a section that no formula has. The exit code is
2 for bad arguments or input that can't be read, and 1 for any other failure.

[SPEC.md](SPEC.md) explains each failure's word, and has the whole format. [NOTES.md](NOTES.md) has
the rules that must always hold, and the choices that the spec left open.

## Limits
- A file can have up to 1 MiB (1,048,576 bytes).
- A dough or a piece can weigh from 0.1 to 1000000 g, with at most one decimal. No mix can weigh
  more than that, even in batches.
- A percentage can be from 0.001 to 10000, with up to three decimals.
- One `make` line can ask for up to 100000 pieces, and a mix can have up to 100 batches.
- A tiny item can print as 0.0 g, in a mix or in one of its batches, with no warning.
- A space ends a number, so `add 1 000 water` is 1% of `000 water`.
- Not every fraction is caught. `add 1 11/16 yeast` and `add 1 1 / 2 yeast` are still read as 1%,
  with the fraction as part of the name.
- A `#` with a space after it always starts a comment, so `blend # 1` is still read as `blend`.
- Names are compared byte for byte, so `Water` isn't `water`. Names that look alike are different
  ingredients too, if an accent is typed in two ways, or if one has an unseen character that SPEC.md
  doesn't name, such as a soft hyphen.
- A file that's cut short may still be accepted, since the format has no end mark.
- A readable file can be refused as `unreadable`, with a `Limits: denied a read…` line before the
  error. The program may only read what its arguments name, and that line comes from Stet's check of
  this. It happens in two cases:
  - The file's name is relative, and the working folder's path has 4,096 bytes or more. Work in a
    folder with a shorter path, or give one formula on standard input, as in `bakers 1 < f`.
  - A link to the file is switched while it's being opened. Run the command again.

## What's proved, and what's only tested
The program is written in Stet, which can prove that a claim about the code holds for every input.
The proofs cover the steps between reading a file's lines and laying out the answer:
- The items of a mix add up to its weight. Each is its exact share rounded down to a tenth of a
  gram, or a tenth more, and the spare tenths go to the items that rounding took the most from.
- Each mix weighs exactly what you asked for, plus what other mixes use of it, plus any loss. A day
  makes just the mixes that are called for, once each.
- Each ingredient is listed once, with all of its weight. In the overall formula, the flours total
  100.0%, and every other percentage is of that same total flour.
- A mix's batches have equal shares of each item, to a tenth of a gram, and add up to that mix.
- A formula or an orders file with a mistake gives no weights, and is refused for its first one.
  Any other is read as just what its lines say. No file is accepted with a refused character or a
  `blend #1` in it, and the kind of space never changes how a line is read.
- A day's formulas are only put together if they agree. Its mixes never have an `add` and a `use` of
  one name, unless the `add` is in that name's own mix.
- The program exits with 0 just when nothing failed. No input makes it crash, so long as memory
  lasts and the system's own calls don't crash or hang.

The rest is only tested, by examples and by comparing generated formulas and days with a second,
plain version of the spec. That includes:
- Reading the arguments and files, cutting a file into lines, and picking out a line's words and
  numbers, including what counts as a fraction. The proofs rely on the program's own code for these,
  so they wouldn't notice a slip there.
- The text and order of what's printed, and that all of a day's sheet is written, with each batch
  under the right mix.
- Which of several files' failures comes first, how a failure is worded, and its exit code.
- That a day within the weight limit is never refused as too heavy.
- That reordering the files or the orders never changes a weight, and that a `batches` line changes
  no other line.

To check it all, run `stet prove --thorough` and then `stet test --thorough --scripts`. The claims
are beside the code in src/, and the tests of whole runs are in src/runs/, by subject. The scripts
in test/ try the built program on real files, up to the largest size.
