# Reviews

## 2027-01-08, at d0cce1c
**No bug found.**

### What was tried
All of it was done from programs that add the package with `stet add`, and that aren't committed.
- **Random calls.** 155,000 runs of 12 calls each were compared with a separate model that goes a bit at a time: 100,000 built with AVX-512, 50,000 without it and 5,000 with `--dev`. They covered copies under all sixteen operations, a grid drawn on itself, shifts, flips, transposition, crops, counts, contacts, bytes, text, growing, shrinking, all six calls on regions and slides. Sides were from 0 to 9,000, often at the edge of a word, a vector or a band, and offsets went to both ends of an Int.
- **Odd input.** Pictures with blank lines, a lone CR, mixed line endings, a byte order mark in two places, a space or an accent were read or refused rightly, with the right line and column. So were bytes of the wrong length, even for a grid of 2^56 by 2^56. Grids of 0 by 2^56 and 2^56 by 0 were flipped, shifted, transposed, grown, cleaned up and slid over at once.
- **Regions' time and memory.** Nine shapes, such as combs, diagonals, rings and teeth along the edges of words, were tried on square, very wide and very tall grids. Four times the area mostly took four to five times as long, and about seven at worst, and no call took over 0.6 s on 16 million bits. On 16,000 by 16,000 bits, a flood added at most 6 MB, and picking or cleaning up at most about three copies of the grid.
- **Slides with the highest limit,** from far away, beside the grid, past its corner, standing still and by the longest step, all ended at once. A mask of 100 million by 1 took 0.9 s to pass over a grid of one bit.
- **As a user.** README.md's example prints what it shows, and its program can be released. An importer's own claims about a slide and about `grown` were proved.

### For the owner to decide
None of these breaks a rule, but each could hurt a user.
1. **A size that's too large for memory ends the program.** `Grid.new(10_000_000, 10_000_000)` and `Pattern.disc(4_000_000_000)` stop with "The program ran out of memory". So does `cropped` with a rectangle of 2^56 by 2^56, which `fill` or `count_in` would just clip. A program that takes sizes from outside has to limit them itself.
2. **A rectangle with a negative width panics as it's made,** so it never gets as far as being clipped. `Rect { x: 3, y: 0, width: n, height: 2 }` does when n is -2, as it could be for a selection that's dragged leftward. So does a negative side or radius.
3. **A slide can stop short of its limit with no contact,** which is the open question in NOTES.md. From (9000, 0) by (1, 0), with a limit of `Int.max_value()`, it takes 9,000 steps fewer than that. Only the count of steps tells a caller so.

### A gap in the checks
No claim covers the defaults of arguments that are left out. Changing each of the 23 in turn failed a test for 20. The other three are `neighbors` in `region_at`, `flood` and `reached_by`, which test/large_regions.stet doesn't catch either. They're right today.

## 2027-01-08, at 6bc774c
**No bug found.** This review looked where the one above didn't.

### What was tried
All of it was done from a program that adds the package, and isn't committed.
- **Other builds.** 24,000 random cases, from every family of calls, matched a separate model in Python. A release, a `--min` build, WebAssembly and JavaScript all printed the same bytes, and so did valgrind for the first 4,800, with no error. A build for ARM Linux compiled, but wasn't run. Mac and Windows weren't tried, since their runtimes aren't installed.
- **Odd patterns,** among those cases: centered rows with gaps, rows that are mostly above or below the origin, radii on both sides of 32, and shapes many times wider than the grid.
- **More than 2^32 bits.** Grids of 70,001 by 70,003 and 4,294,967,400 by 2 gave the known answers for fills, shifts, flips, counts, contacts, boxes, bytes, growing, listing, picking and flooding. The first was transposed too.
- **Ways to hold a grid.** Grids and patterns work as constants. So does a grid in a Set, a frozen one that's edited while a copy is kept, one that 200 tasks read, and an item of a list that's copied onto itself. `filled_by` keeps to reading order at every size below 200 by 20, and its rule may read the grid that it replaces.
- **Times and memory,** with the grid turned, or another radius, mask, starting point or `neighbors`. What stood out is below.

### For the owner to decide
These give no wrong answer, and take unusual sizes, but each could surprise a user. The three in the review above still stand.
1. **A very tall pattern on a tall grid is slow.** With just the middle bit set, `grown(Pattern.square(100_000))` takes 70 s on a grid of 3 by 1,000,000, and 10 ms on one of 1,000,000 by 3. That's the one copy for each run that README.md states, but the same paragraph advises making such a grid tall. A disc of radius 1,000 takes 0.7 s and 13 ms.
2. **A flood of a tall, narrow grid can take ten times the grid's memory.** Flooding a clear 128 by 4,000,000 grid from (0, 0) with corners peaks at 703 MB, or 223 MB by sides. On 4,000,000 by 128, with corners, it peaks at 61 MB, which is just the grid. It grows in step with the area, as rule 11 asks, to 2.8 GB at four times the height. README.md says that a flood works in place, and gives no figure for its memory.
3. **`region_at` can take over 50 times as long from one point of a region as from another.** On a grid of 64,000 by 64,000, take a line that goes 2,300 left from the middle, 2,300 up, 2,320 right and 2,320 down. Picking it takes 145 ms from the middle, and 2.5 ms from its top left corner. On a grid of 5,000 by 5,000, both take under 3 ms.
4. **A slide of a huge mask is slow.** Dropping a full 16,000 by 16,000 mask a row at a time, from just above a grid of that size onto its set last row, takes 37 s. At 4,000 by 4,000 it takes 0.24 s. That's the one overlap test for each step that README.md states.
5. **A grid with no bits can be too large to print.** `Grid.new(0, 1 << 56).text()` ends the program for lack of memory, since each row gets a newline. So a program that takes sizes from outside has to limit each side, and not just the area.
