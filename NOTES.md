# Notes

## Open questions about the spec
None.

## Rules that must always hold
1. What I weigh for a mix adds up to that mix's weight, to the tenth of a gram.
2. Each weight is its exact share rounded down, or a tenth more. Spare tenths go to the largest
   remainders, earliest first.
3. When I scale one formula, I make exactly as much of a preferment as the other mixes use, so the
   ingredients add up to the dough weight that I asked for.
4. The overall formula, like a day's ingredients, lists each ingredient once, with all of its weight,
   and never counts a preferment as an ingredient.
5. The flours' percentages add up to 100.0, and every other percentage is of that same total flour.
6. A formula or an orders file with a mistake gives me no weights, just one line that names the
   first mistake.
7. A file with one of the refused characters anywhere in it never gives me weights.
8. Putting any of the spec's spaces in place of a plain space never changes the answer, so long as
   the input stays within the size limit.
9. Every character that the spec doesn't name stays as it is. It's never refused, or taken for a
   space.
10. On a day's sheet, every mix weighs exactly its pieces, plus what other mixes use of it, plus its
    loss. So the ingredients total all the pieces and losses.
11. Reordering the files or the orders never changes a weight.
12. A mix that several files share is made once, and only if they agree on what goes into it.
13. Each batch takes an equal share of every item, to a tenth of a gram. A mix's batches add up to
    that mix, item by item, and what I weigh for a batch adds up to that batch's weight.
14. A `batches` line only adds its batches to the sheet. Every other line stays as it was.
15. No day's sheet has an `add` and a `use` of one name, unless the `add` is in that name's own mix.
16. A file with a `flour` or `add` whose name begins with a fraction never gives me weights.
17. A formula or an orders file never gives me weights if a line's first `#` has an ASCII digit
    right after it, and anything but spaces before it.

## Other rules that a user would notice
- There are no options. `--help` alone is a `usage` error, and `-` is a file's name.
- Only one byte order mark is dropped. It counts toward the input's size limit.
- A number may have any count of leading zeros. A well-formed number in a file that's too large is
  `range` however long it is, but one with too many decimals is `syntax`, even if they're zeros.
- `day` never reads standard input, and the same FILE may be given twice.
- A batch is printed even if it weighs 0.0 g, as when a mix has more batches than tenths of a gram.
