# bakers

Scales a bread formula with nested preferments to a dough weight. It prints what to weigh for each
mix, and then the overall formula, with all of the flour counted once as 100%. It can also
plan a day's bake from several formulas.

`stet build -o tmp/bakers` builds it. `bakers GRAMS [FILE]` reads FILE, or else standard input.

    $ cat loaf.txt
    [dough]
    flour 100 wheat
    add 60 water
    use 50 levain   # another section, further down

    [levain]
    flour 100 rye
    add 100 water
    $ tmp/bakers 2100 loaf.txt
    [dough] 2100.0
    flour 1000.0 wheat
    add 600.0 water
    use 500.0 levain
    [levain] 500.0
    flour 250.0 rye
    add 250.0 water
    = overall
    flour 1000.0 80.0% wheat
    flour 250.0 20.0% rye
    add 850.0 68.0% water
    = flour 1250.0

A failure is one line on standard error, such as `line 3: syntax`, except as [Limits](#limits) says.
The exit code is 2 for bad arguments or input that can't be read, and otherwise 1.
[SPEC.md](SPEC.md) has the format and the failures, and [NOTES.md](NOTES.md) has the choices that it
left open.

## A day's bake
`bakers day ORDERS FILE...` prints one sheet for all of the day's pieces. Sections of one name in
several files are one mix, which is made once, so they have to agree.

    $ cat orders.txt
    make 2 1000 dough   # two pieces of 1000 g
    make 1 100 levain   # kept back
    loss 5 dough        # mix 5% more than is needed
    $ tmp/bakers day orders.txt loaf.txt
    [dough] 2100.0
    flour 1000.0 wheat
    add 600.0 water
    use 500.0 levain
    = make 2 1000.0
    = loss 100.0
    [levain] 600.0
    flour 300.0 rye
    add 300.0 water
    = make 1 100.0
    = into 500.0 dough
    = ingredients
    flour 1000.0 wheat
    flour 300.0 rye
    add 900.0 water
    = total 2200.0

A loss is added to the need, and isn't a share of what's mixed. So `make 100 1000 dough` with
`loss 5 dough` mixes 105000 g. If 5% of that sticks to the bowl, you're 250 g short, and it takes
`loss 5.264 dough` to cover it.

A failure in a file begins with that file's name, as in `orders.txt: line 3: unknown`.

Only a `use` has more of a mix made. So if the files have both `use 50 levain` and `add 20 levain`,
the later line is a `conflict`, whatever is ordered. `[levain]` itself may still hold yesterday's
`add 20 levain`. `bakers GRAMS` doesn't make this check.

A mix that's too big for the mixer can be made in up to 100 batches. With `batches 2 dough` in those
orders, these lines follow the dough's `= loss`, and the rest of the sheet stays as it was:

    = batch 1 1050.0
    flour 500.0 wheat
    add 300.0 water
    use 250.0 levain
    = batch 2 1050.0
    flour 500.0 wheat
    add 300.0 water
    use 250.0 levain

If an item doesn't divide evenly, its spare tenths go to the earliest batches. A batch weighs the
sum of its items, so the first can outweigh the last by 0.1 g for each item.

## Numbers in names
A `flour` or `add` whose name begins with a fraction, as in `add 1 1/2 yeast` or `add 1 ½ yeast`, is
a `syntax` mistake. Write `add 1.5 yeast`. `00 flour` and `50/50 blend` are good names, and a
section may be called `[1/2 sheet]`.

A `#` starts a comment, so it can't be part of a name. If a line's first `#` has a digit right after
it, as in `flour 100 blend #1`, that's `syntax` too, in formulas and orders. Write `blend 1`, or
`# 1` for a comment. `#1 oven` on its own line is just a comment.

## Pasted text
A line is a `syntax` mistake if it holds a control character other than a tab, such as a CR with no
LF after it, or a line or paragraph separator, a zero-width space or a stray byte order mark. That
goes for comments too. No-break, thin and wide spaces count as plain ones. SPEC.md lists them all.

Every other character stays as it is, and names are compared byte for byte. So `Water` isn't
`water`, and other names that look alike, such as an accent typed in two ways, are still different
ingredients.

## Limits
- A tiny item can print as 0.0 g, in a mix or in one of its batches, with no warning.
- A space ends a number, so `add 1 000 water` is 1% of `000 water`.
- A file that's cut short may still be accepted, since the format has no end mark.
- A readable file can be refused as `unreadable`, with a `Limits: denied a read…` line before the
  error. The program may only read what its arguments name, and that line comes from Stet's check of
  this. It happens in two cases:
  - The file's name is relative, and the working folder's path has 4,096 bytes or more. Work in a
    folder with a shorter path, or give one formula on standard input, as in `bakers 1 < f`.
  - A link to the file is switched while it's being opened. Run the command again.

## What's proved
The proofs cover the steps between reading a file's lines and printing the answer. Cutting a file
into lines, picking out a line's words and numbers, and laying out what's printed are only tested.
R1, P1 and so on are the rules and promises in SPEC.md.

**Unseen characters and comments:**
- A formula or an orders file is never accepted if any of its lines holds a refused character, even
  in a comment.
- Nor is one accepted if a line's first `#` has an ASCII digit right after it, and anything but
  spaces before it.
- A line is read the same whichever of the spec's spaces stands in place of a plain one.

**Reading a formula:**
- A formula with mistakes is refused for the first one in the spec's order, with that mistake's word
  and line. That line is in the file, and isn't one that's skipped as blank.
- Any other formula is read as just the sections and items that its lines hold, in order. There has
  to be at least one section.
- In a formula that's been read, no section is empty, nothing is repeated, and no ingredient is both
  a flour and an add. The flours total 100 in the dough and in each other section that has any. Each
  `use` names a section further down, and each later section is used further up.
- No formula is accepted with a flour or an add whose name begins with a fraction. Telling what's a
  fraction is only tested.

**Splitting** (R3):
- There's one part for each share, and the parts add up to the total (P1). Each part is its exact
  share rounded down, or one more (P2).
- The leftover units go to the largest remainders, earliest first on ties.
- No part is negative, and a share of zero gets nothing.

**The mixes of one formula:**
- Each section has one mix, with a weight for each of its items, under that item's kind and name.
  Those weights are the mix's weight split by the items' own percentages (R2), so they add up to it.
- The first mix weighs GRAMS, and each other weighs exactly what the mixes use of it (R1). The
  flours and adds of all the mixes add up to GRAMS.

**The overall formula:**
- Merging items gives exactly one entry for each kind and name other than a `use`, which weighs the
  sum of the matching items (P3).
- Each flour and each add has one row, with all of its weight, in order of first appearance (R4).
  There are no other rows, and no weight is lost, so the rows add up to GRAMS.
- The total flour is all of the flour in every mix. The dough is `too-small` just when that's zero.
- The flours' percentages split 100.0 by their own weights (R5). Each add's percentage is its own
  weight over that same total flour, rounded half up (R6).

**A day's files:**
- Formulas are only put together if sections of one name are alike, no ingredient is both a flour
  and an add, and no section that's used is an add in another. Otherwise they're refused for the
  first line that disagrees, with its word and file. Each section is kept once, at its last
  appearance (R7).
- Orders with mistakes are refused for the first one, with its word and line. Any other orders are
  read as just the makes, losses and counts of batches that their lines hold. There has to be at
  least one `make`.

**A day's weights**, for a day that isn't refused as `too-heavy`:
- Just the mixes that are ordered, or used by one that's made, are made, and each only once (R8).
  Each is split by its own section's percentages.
- Each weighs exactly its pieces, plus what the other mixes use of it, plus its loss (P5). The loss
  is its percentage of that whole need, rounded up to a tenth (R9). No mix weighs over 1000000 g.
- The mixes never have an `add` and a `use` of one name, unless the `add` is in that name's own mix
  (P8).
- Each flour and each add has one row, with all of its weight. There are no other rows. The total is
  their sum, and equals all of the pieces and losses (P5).

**A mix's batches** (R10), given the mix and the count:
- Each batch has all of the mix's items, in order, and weighs their sum.
- Each item is split equally among the batches by R3. So no batch is off its exact share of an item
  by as much as a tenth of a gram, and the spare tenths go to the earliest.
- Together, the batches take just what the whole mix does, of each item and in all.

**The command**, taking it that its arguments and files were read correctly:
- With GRAMS, all that it writes to standard output is one report, made from the formula that it
  read and the weight that was asked for. So a formula with a mistake gives no weights.
- It only refuses that formula for the reasons above. Its only other failures come from reading the
  arguments, reading the input or writing the report.
- With `day`, it only starts to write once it has planned a sheet from the orders and all of the
  formulas that were named. So a file with a mistake gives no weights.
- It exits with 0 just when nothing failed, including any write. With GRAMS, the whole report has
  then been written. With `day`, it's only tested that the whole sheet has been.
- The program's own code prints one error if anything fails, and otherwise none. Stet's runtime can
  write to standard error too, as [Limits](#limits) says.
- No input makes it panic, as an overflow or a bad index would. That assumes that memory lasts, and
  that the system's own calls don't panic or hang.

## What's only tested
The models below are a second, plain version of the spec, which calls none of the program's code.
They're in src/model.tests, src/model_reader.tests and src/model_day.tests.
- Cutting the input into lines, and reading one line: comments, spaces, names, numbers and their
  ranges. The claims use the program's own code for these, so they wouldn't notice a slip there.
  They're compared with the models on generated formulas with slips and untidy layouts, on every
  change of one byte in a sample, and on every short number and short file from small alphabets.
- Telling a lone CR from a line end, and a stray byte order mark from the leading one. That a
  refused character's mistake is `syntax`, and that a whole run is the same with any spaces. Each
  character that the spec names is tried at every place in two samples, and the untidy layouts have
  every space.
- That no other character is refused or changed. Each one in Unicode is tried in a name, and at
  each place in a fraction.
- The order and text of the report, how an error's word and line are printed, and its exit code.
  Whole runs are compared with the models on generated formulas, and with the spec's examples.
- That the weights total GRAMS and the flour percentages 100.0 as they're printed (P4), on generated
  formulas.
- For a day: reading one line of the orders, and that no day within the limit is `too-heavy`. That
  the whole sheet is written, with the right order and text, including its `= make` and `= into`
  lines. Which file's failure comes first, and the name and word that it's printed with. Whole runs
  are compared with the models on generated days, with stray orders, damaged orders and files that
  disagree.
- That the sheet prints each batch once, in order, under the right mix and with that mix's count.
  The generated days that are compared with the models have `batches` lines.
- That a sheet and its batches add up as they're printed (P5, R10), that reordering the files or the
  orders never changes a weight (P6), and that a `batches` line changes no other line (P7), on
  generated days.
- By examples: the arguments, files that are missing or unreadable, the size limit, which bytes are
  valid UTF-8, and output that can't be written. Inputs of the largest size, 1 MiB, are run through
  the built program.

Nothing rests on a check at run time alone. The `require`s and `panic`s that are left in the code
are proved never to fail.
