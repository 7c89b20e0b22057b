# Notes

## Open questions about the spec
None.

## Rules that must always hold
1. What I weigh adds up, to the tenth of a gram. The items of a mix or of a batch add up to its
   weight, and a mix's batches add up to that mix, item by item.
2. Each weight is its exact share rounded down, or a tenth more, and a mix's batches have equal
   shares of every item. Spare tenths go to the largest remainders, earliest first.
3. I make exactly as much of a mix as is called for: the dough weight or the pieces that I asked
   for, plus what other mixes use of it, plus any loss. So the ingredients add up to what I asked
   for, plus the losses.
4. The overall formula, like a day's ingredients, lists each ingredient once, with all of its weight,
   and never counts a preferment as an ingredient.
5. The flours' percentages add up to 100.0, and every other percentage is of that same total flour.
6. A formula or an orders file with a mistake gives me no weights, just one line that names the
   first mistake. These are always mistakes:
   - One of the refused characters, anywhere in the file.
   - A `flour` or `add` whose name begins with a fraction.
   - A line whose first `#` has an ASCII digit right after it, and anything but spaces before it.
7. Putting any of the spec's spaces in place of a plain space never changes the answer, so long as
   the input stays within the size limit.
8. A character that the spec doesn't name is never refused, changed or taken for a space.
9. Reordering the files or the orders never changes a weight.
10. A mix that several files share is made once, and only if they agree on what goes into it.
11. A `batches` line adds its batches to the sheet, and changes no other line.
12. No day's sheet has an `add` and a `use` of one name, unless the `add` is in that name's own mix.

## Other rules that a user would notice
- There are no options. `--help` alone is a `usage` error, and `-` is a file's name.
- A number may have any count of leading zeros. A well-formed number in a file that's too large is
  `range` however long it is, but one with too many decimals is `syntax`, even if they're zeros.
- `day` never reads standard input, and the same FILE may be given twice.
- A batch is printed even if it weighs 0.0 g, as when a mix has more batches than tenths of a gram.
