# Notes

## Open questions about the spec
- Should a file's name that holds a line break be printed as given? The spec says so, but rule 6
  says that a failure is one line. For now, an LF in a name is printed as `\n` and a CR as `\r`.
  Every other byte is as given.

## Rules that must always hold
1. What I weigh for a mix adds up to that mix's weight, to the tenth of a gram.
2. Each weight is its exact share rounded down, or a tenth more. Spare tenths go to the largest
   remainders, earliest first.
3. When I scale one formula, I make exactly as much of a preferment as the other mixes use, so the
   ingredients add up to the dough weight that I asked for.
4. The overall formula, like a day's ingredients, lists each ingredient once, with all of its weight,
   and never counts a preferment as an ingredient.
5. The flours' percentages add up to 100.0, and every other percentage is of that same total flour.
6. A formula or an orders file with a mistake gives me no weights, just one line that names the
   first mistake.
7. A file with one of the refused characters anywhere in it never gives me weights.
8. Putting any of the spec's spaces in place of a plain space never changes the answer, so long as
   the input stays within the size limit.
9. Every character that the spec doesn't name stays as it is. It's never refused, or taken for a
   space.
10. On a day's sheet, every mix weighs exactly its pieces, plus what other mixes use of it, plus its
    loss. So the ingredients total all the pieces and losses.
11. Reordering the files or the orders never changes a weight.
12. A mix that several files share is made once, and only if they agree on what goes into it.

## Other rules that a user would notice
- There are no options. `--help` alone is a `usage` error, and `-` is a file's name.
- Only one byte order mark is dropped. It counts toward the input's size limit.
- A number may have any count of leading zeros. A well-formed number in a file that's too large is
  `range` however long it is, but one with too many decimals is `syntax`, even if they're zeros.
- `day` never reads standard input, and the same FILE may be given twice.
- A `loss` for a mix that isn't made is still checked, so it can be `range` or `duplicate`.
