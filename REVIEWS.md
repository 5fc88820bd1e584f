# Reviews

## 2027-01-08, at d0cce1c
**No bug found.**

### What was tried
All of it was done from programs that add the package with `stet add`, and that aren't committed.
- **Random calls.** 155,000 runs of 12 calls each were compared with a separate model that goes a bit at a time: 100,000 built with AVX-512, 50,000 without it and 5,000 with `--dev`. They covered copies under all sixteen operations, a grid drawn on itself, shifts, flips, transposition, crops, counts, contacts, bytes, text, growing, shrinking, all six calls on regions and slides. Sides were from 0 to 9,000, often at the edge of a word, a vector or a band, and offsets went to both ends of an Int.
- **Odd input.** Pictures with blank lines, a lone CR, mixed line endings, a byte order mark in two places, a space or an accent were read or refused rightly, with the right line and column. So were bytes of the wrong length, even for a grid of 2^56 by 2^56. Grids of 0 by 2^56 and 2^56 by 0 were flipped, shifted, transposed, grown, cleaned up and slid over at once.
- **Regions' time and memory.** Nine shapes, such as combs, diagonals, rings and teeth along the edges of words, were tried on square, very wide and very tall grids. Four times the area mostly took four to five times as long, and about seven at worst, and no call took over 0.6 s on 16 million bits. On 16,000 by 16,000 bits, a flood added at most 6 MB, and picking or cleaning up at most about three copies of the grid.
- **Slides with the highest limit,** from far away, beside the grid, past its corner, standing still and by the longest step, all ended at once. A mask of 100 million by 1 took 0.9 s to pass over a grid of one bit.
- **As a user.** README.md's example prints what it shows, and its program can be released. An importer's own claims about a slide and about `grown` were proved.

### For the owner to decide
None of these breaks a rule, but each could hurt a user.
1. **A size that's too large for memory ends the program.** `Grid.new(10_000_000, 10_000_000)` and `Pattern.disc(4_000_000_000)` stop with "The program ran out of memory". So does `cropped` with a rectangle of 2^56 by 2^56, which `fill` or `count_in` would just clip. A program that takes sizes from outside has to limit them itself.
2. **A rectangle with a negative width panics as it's made,** so it never gets as far as being clipped. `Rect { x: 3, y: 0, width: n, height: 2 }` does when n is -2, as it could be for a selection that's dragged leftward. So does a negative side or radius.
3. **A slide can stop short of its limit with no contact,** which is the open question in NOTES.md. From (9000, 0) by (1, 0), with a limit of `Int.max_value()`, it takes 9,000 steps fewer than that. Only the count of steps tells a caller so.

### A gap in the checks
No claim covers the defaults of arguments that are left out. Changing each of the 23 in turn failed a test for 20. The other three are `neighbors` in `region_at`, `flood` and `reached_by`, which test/large_regions.stet doesn't catch either. They're right today.
