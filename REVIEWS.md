# Reviews

## 2027-01-06, at 076852b
**No bug found.**

### What I tried
- 60,000 generated runs of the built program, against a new model written from SPEC.md. They had
  single formulas and days, shared mixes, losses, batches, ties, untidy text and damaged files.
  About a third were accepted, and the rest met every mistake that a line can have. The output, the
  error and the exit code matched each time.
- The edges of the ranges and of the size limit, numbers that would wrap at 32, 64 or 128 bits, a
  million digits, lone CRs and doubled byte order marks.
- File names that are odd or aren't UTF-8, links, a loop of links, folders, pipes, the same file
  twice, swapped arguments, and the program's output as its input.
- Input that's slow, endless or closed, and output that's full, closed or fills up partway.
- Formulas of about 1 MiB that are wide, deep or share one starter, the first two also in 100
  batches, and a day of 20,000 files. Each took under a second. Fifty files of 1 MiB took 3.5 s and
  640 MB.

### For the owner to decide
All of these follow SPEC.md, and exit with 0. But each could spoil a bake without warning.
1. **A batch can get none of a small item.** With `flour 100 w`, `add 70 water`, `add 2 salt` and
   `add 0.02 yeast` in `[d]`, the orders `make 10 800 d` and `batches 12 d` call for 0.9 g of yeast.
   Batches 10 to 12 have `add 0.0 yeast`. Those batches also weigh less, down to 666.4 g from the
   first one's 666.8 g, which is the open question in NOTES.md. Taking turns would even out the
   weights, but would still leave three without yeast. Should an item of 0.0 g bring a warning?
   Scaling that formula to 300 g gives `add 0.0 yeast` too.
2. **A `#` in a name cuts it short, which can merge two ingredients.** `add 5 Seed mix #1` in one
   section and `add 5 Seed mix #2` in another are both printed as `Seed mix`, and share one row of
   the overall formula.
3. **The rest of a number can become part of the name.** `add 1 1/2 yeast` is 1% of `1/2 yeast`, and
   `add 1 000 water` is 1% of `000 water`. Refusing names that start with a digit would also refuse
   `flour 100 00 flour`.
4. **Some unseen characters still split an ingredient in two.** `water` with a soft hyphen (U+00AD)
   or a word joiner (U+2060) in it gets its own row, which looks like plain `water`'s. A name may
   also be just U+200E, which can't be seen, or hold U+202E, which can show it backward. Should
   these be refused, as U+200B is?
5. **A file that's cut short may still be a formula.** README.md's loaf, cut off at `add 60 wa`,
   gives weights for a dough with no levain. The format has no end mark, and the last LF is optional.

### What README.md calls proved
One sentence said too much: that exit code 0 means the program got to the end of the sheet. In a
scratch copy I left out the sheet's last write. It printed nothing for a small day and exited with
0, and all 199 claims were still proved. The program itself is right, and its tests compare whole
sheets. README.md now says that this is only tested.

## 2027-01-06, again, at a9e6b82
**One minor bug, which a baker is unlikely to meet.** I found no wrong weight.

### Bug: a readable file is refused, with two lines on standard error
I saw this in two ways, with both `stet build` and `stet release`.

**The input:** either of these.
- Make 21 nested folders with names of 200 letters, so that the path is over 4,096 bytes. In the
  innermost, save `[d]` and `flour 100 w` as `f`, and run `bakers 1 f`. This fails every time.
- Save `make 1 100 dough` as `mon` and `make 2 100 dough` as `tue`. Have another process keep
  switching a link `today` between them, by `symlink` and then `rename`, with no pause. Run
  `bakers day today loaf.txt` with README.md's loaf. About a third of the runs fail. With a pause of
  1 ms between switches, none of 8,000 did.

**The right answer:** the report, or either day's sheet, since the file is always there, and `cat`
reads it every time. If it is refused, SPEC.md allows just one line on standard error. README.md
also calls it proved that one error is all that's ever written there.

**What it did:** it exited with 2, and printed no weights. Standard error had, for the first input:

    Limits: denied a read of "f", because the working folder has no path, so no relative name can be checked. Start the program in another folder
    error: unreadable

For the second, with the folder's path in place of the dots:

    Limits: denied a read of "today", since a symbolic link leads it to "…/tue", which package.stet doesn't list. To allow it, add that place to `may read`
    today: error: unreadable

### What else I tried
All of this gave the right answer.
- 1,700 formulas and 1,700 days against a new model, 200 of each on a release build. They were
  large: up to 1,200 sections, shared between files in different orders, with many ties, losses and
  batches, and sheets of up to 17 MB. Names differed in just one character or looked like the
  sheet's own lines, and numbers had up to 44 leading zeros.
- 30,000 inputs with good and bad UTF-8, CRs and NULs, many at the edges of 4, 64 and 128 KiB, and
  at the size limit.
- 12,000 generated paths through links, `..`, doubled slashes and files, against what the system
  itself opens. Also long chains of links, and a working folder that's deleted or renamed.
- A file or link that's replaced, made or removed while the program waits for an earlier file, and a
  file that's saved over and over by renaming.
- Terminals, sockets and nonblocking pipes, as input and as output. Named pipes, `<(…)`, `/dev/fd`
  and deleted files as input. Pauses of 70 s in reading and writing, stopping and resuming, and a
  terminal that hangs up partway, which is `unreadable`.
- 3,000 files with only 8 descriptors, a small stack, an empty environment and a German locale.

I couldn't try a file without read permission, since this session's user can read them all.

### For the owner to decide
These follow SPEC.md, and exit with 0. The five in the review above are still open too.
1. **`add` in place of `use` can leave a day short of levain.** Take README.md's loaf, and a second
   file with `[rye]`, `flour 100 rye`, `add 80 water` and `add 20 levain`. The orders
   `make 2 1050 dough` and `make 10 1000 rye` need 1500 g of levain, but the sheet mixes
   `[levain] 500.0`. The other 1000 g is listed among the ingredients (R4). Should an ingredient
   with the name of one of the day's mixes bring a warning?
2. **A loss is a share of the need, and not of what's mixed** (R9). `make 100 1000 dough` with
   `loss 5 dough` mixes 105000 g. If 5% of that sticks to the bowl, as README.md's example puts it,
   99750 g is left, and the last piece is 250 g short. Is that how you measure your loss?
