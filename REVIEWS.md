# Reviews

## 2027-01-06, at 076852b
**No bug found.**

### What I tried
- 60,000 generated runs of the built program, against a new model written from SPEC.md. They had
  single formulas and days, shared mixes, losses, batches, ties, untidy text and damaged files.
  About a third were accepted, and the rest met every mistake that a line can have. The output, the
  error and the exit code matched each time.
- The edges of the ranges and of the size limit, numbers that would wrap at 32, 64 or 128 bits, a
  million digits, lone CRs and doubled byte order marks.
- File names that are odd or aren't UTF-8, links, a loop of links, folders, pipes, the same file
  twice, swapped arguments, and the program's output as its input.
- Input that's slow, endless or closed, and output that's full, closed or fills up partway.
- Formulas of about 1 MiB that are wide, deep or share one starter, the first two also in 100
  batches, and a day of 20,000 files. Each took under a second. Fifty files of 1 MiB took 3.5 s and
  640 MB.

### For the owner to decide
All of these follow SPEC.md, and exit with 0. But each could spoil a bake without warning.
1. **A batch can get none of a small item.** With `flour 100 w`, `add 70 water`, `add 2 salt` and
   `add 0.02 yeast` in `[d]`, the orders `make 10 800 d` and `batches 12 d` call for 0.9 g of yeast.
   Batches 10 to 12 have `add 0.0 yeast`. Those batches also weigh less, down to 666.4 g from the
   first one's 666.8 g, which is the open question in NOTES.md. Taking turns would even out the
   weights, but would still leave three without yeast. Should an item of 0.0 g bring a warning?
   Scaling that formula to 300 g gives `add 0.0 yeast` too.
2. **A `#` in a name cuts it short, which can merge two ingredients.** `add 5 Seed mix #1` in one
   section and `add 5 Seed mix #2` in another are both printed as `Seed mix`, and share one row of
   the overall formula.
3. **The rest of a number can become part of the name.** `add 1 1/2 yeast` is 1% of `1/2 yeast`, and
   `add 1 000 water` is 1% of `000 water`. Refusing names that start with a digit would also refuse
   `flour 100 00 flour`.
4. **Some unseen characters still split an ingredient in two.** `water` with a soft hyphen (U+00AD)
   or a word joiner (U+2060) in it gets its own row, which looks like plain `water`'s. A name may
   also be just U+200E, which can't be seen, or hold U+202E, which can show it backward. Should
   these be refused, as U+200B is?
5. **A file that's cut short may still be a formula.** README.md's loaf, cut off at `add 60 wa`,
   gives weights for a dough with no levain. The format has no end mark, and the last LF is optional.

### What README.md calls proved
One sentence said too much: that exit code 0 means the program got to the end of the sheet. In a
scratch copy I left out the sheet's last write. It printed nothing for a small day and exited with
0, and all 199 claims were still proved. The program itself is right, and its tests compare whole
sheets. README.md now says that this is only tested.
