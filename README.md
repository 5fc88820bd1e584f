# bitgrid
A dense grid of bits, for collision masks, monochrome displays and occupancy maps. Each row is packed into 64-bit words, and copies, shifts, transposition and overlap tests work a word or more at a time, at any alignment.

Add it to a project with `stet add PATH/TO/THIS/FOLDER local/bitgrid`.

```stet
import local/bitgrid { Grid, Pattern, Point, Rect }

fn main() {
  var map = Grid.new(8, 4)
  map.fill(Rect { x: 0, y: 3, width: 8, height: 1 })
  rock = Grid.parse(".#.\n###")
  map.draw(rock, Point { x: 4, y: 1 })

  if map.first_contact(Grid.parse("###"), Point { x: 2, y: 2 }) is some(contact) {
    Console.print("Hit at ({contact.x}, {contact.y})")
  }

  Console.print("{map.grown(Pattern.diamond(1))}")
}
```
```text
Hit at (4, 2)
.....#..
....###.
########
########
```
demo/main.stet is a longer example.

## Calls
x counts from the left and y from the top, both from 0. Rectangles and offsets may lie anywhere, and are clipped.

| Call | What it does |
|-|-|
| `Grid.new(width, height)`, `Grid.filled_by(width, height, (x, y) => …)` | Make a grid. The rule is asked once for each bit, in reading order. |
| `Grid.parse(picture)`, `text()`, `"{grid}"` | Read and write lines of `#` and `.`. `text()` takes half the memory, since interpolating copies the picture. A grid with no bits needn't keep its size as text: 0 by 3 is read back as 0 by 2. |
| `Grid.from_bytes(width, height, bytes, order)`, `to_bytes(order)` | Read and write rows of whole bytes. The order is `:high_first` unless you say `:low_first`. |
| `width`, `height`, `bounds()`, `contains(x, y)` | Give its size. |
| `is_set(x, y)`, `set(x, y, value = true)` | Read and write one bit. No bit outside the grid is set, and writing one panics. |
| `fill(rect, value = true)`, `invert(rect)` | Change a rectangle. |
| `count()`, `count_in(rect)` | Count set bits. |
| `copy_rect(source, rect, to, op = :replace)` | Copy a rectangle of another grid. |
| `copy_within(rect, to, op = :replace)` | Copy within one grid, as if from a snapshot. |
| `draw(source, at, op = :union)` | Copy all of another grid. |
| `shift(dx, dy, vacated = false)` | Move every bit right and down. |
| `flip_horizontal()`, `flip_vertical()` | Mirror it in place. |
| `transposed()` | Return it with rows and columns swapped. Flip that for a quarter turn. |
| `cropped(rect)`, `trimmed()`, `bounding_box()` | Return a rectangle of it, crop to the set bits, or say where they are. |
| `touches(other, at)`, `first_contact(other, at)` | Lay another grid at `at`, and test for a set bit in common or find the first in reading order. |
| `slide(mask, from, step, max_steps)` | Move a mask a step at a time, and stop short of the first step that would leave it touching the grid. See Slides, below. |
| `grown(pattern, outside = false)`, `shrunk(pattern, outside = false)` | Return it dilated or eroded. `outside` is the value of the bits beyond the edge. |
| `Pattern.square(radius)`, `diamond(radius)`, `disc(radius)`, `Pattern.new(shape, origin)` | Make a pattern. An origin that's outside its shape's grid panics. |

An `Op` says what a source bit s does to a destination bit d. All sixteen are there, and `Op.of((s, d) => …)` finds one by its rule.

| Op | Result | Op | Result |
|-|-|-|-|
| `:replace` | s | `:not_source` | not s |
| `:union` | s or d | `:nor` | not (s or d) |
| `:intersect` | s and d | `:nand` | not (s and d) |
| `:xor` | s != d | `:xnor` | s == d |
| `:erase` | d and not s | `:or_not_destination` | s or not d |
| `:source_only` | s and not d | `:or_not_source` | d or not s |
| `:keep` | d | `:invert` | not d |
| `:set` | true | `:clear` | false |

## Slides
```stet
fall = well.slide(piece, from: Point { x: 3, y: 0 }, step: Point { x: 0, y: 1 }, max_steps: 20)
if fall.contact is not none { well.draw(piece, fall.end) }
```
A `Slide` has the number of `steps` taken and the offset at the `end`. If the mask was blocked, `contact` is the first that its next step would have made, in the grid's coordinates.

- A step goes so far right and so far down, and either may be negative or zero. A limit of zero or less takes no step and gives no contact.
- Only the offsets that steps land on are tested. So a long step can jump a thin wall, and a mask that starts in contact can step free.
- The grid's edge isn't a wall. A mask may start outside, come in and leave.
- The limit may be as high as `Int.max_value()`. If the next offset wouldn't fit in an Int, the slide stops there, short of its limit and with no contact.

## Regions
A region is a largest group of bits of one value that are joined through neighbors. `neighbors` is `:sides` unless you say `:sides_and_corners`. Nothing joins through the outside of the grid.

| Call | What it does |
|-|-|
| `regions(value = true, neighbors, within)` | List the regions of that value, in reading order of their first points. A `Region` has its `first` point, its `count` of bits and its bounding `box`. |
| `region_at(at, neighbors, within)` | Return the `region` at a point, whichever value its bit has, with a `mask` the size of its box. A point outside has none. |
| `flood(from, value = true, neighbors, within)` | Give a point's whole region a value, in place, and return how many bits changed. A point outside changes nothing. |
| `reached_by(mask, at, value = true, neighbors, within)` | Lay a mask at `at`. Return a grid of this one's size, with just those regions of that value set that have a bit under a set bit of the mask. |
| `without_specks(min_count, neighbors)` | Return it without its regions of set bits that have fewer bits than that. |
| `with_holes_filled(neighbors)` | Return it with every clear region set that has no bit in the first or last row or column. `neighbors` is for the set bits, and clear bits join the other way. |

`within` is a rectangle, which is the whole grid unless you give one, as in `map.flood(robot, within: room)`. Bits outside it count as outside the grid. Points and boxes stay in the whole grid's coordinates.

## Speed
The words are stored in strips 64 columns wide, so that a vector holds eight rows of even a narrow sprite or glyph. These times are from one core of an Intel Xeon server.

bench/jobs has three callers' jobs. Build it with `stet build bench/jobs/main.stet -o tmp/jobs`, and run `tmp/jobs game 5`. Its times include the caller's own work.

| Job | With AVX-512 | With AVX2 | Peak memory |
|-|-:|-:|-:|
| `game`: a frame of 8,000 overlap tests | 390 µs | 440 µs | 2.8 MB |
| `display`: a frame of 2,400 glyphs, turned and written out | 40 µs | 60 µs | 0.5 MB |
| `map`: an update of 4,000 by 4,000 bits | 1.7 ms | 4.1 ms | 35 MB, or 18 if it calls `text()` |

bench/main.stet times single calls, here with AVX-512.

| Grid | 32 by 32 | 1,024 by 1,024 | 16,384 by 16,384 | 100,000 by 3 | 3 by 100,000 |
|-|-:|-:|-:|-:|-:|
| `draw`, unaligned | 21 ns | 4 µs | 4.5 ms | 12 µs | 24 µs |
| `touches`, with no contact | 13 ns | 4 µs | 2 ms | 5 µs | 24 µs |
| `count_in` | 9 ns | 3 µs | 2 ms | 1 µs | 11 µs |
| `transposed` | 30 ns | 5 µs | 7 ms | 30 µs | 33 µs |
| `grown` by a 3 by 3 square | 130 ns | 6 µs | 8 ms | 30 µs | 36 µs |

A long, thin grid costs the most for each bit, whichever way up it is. One of only a few rows leaves most of each vector unused. One of only a few columns leaves most of each word unused, since a row takes 8 bytes for every 64 columns or part of that. So 3 by 1,000,000 takes as much time and memory as 64 by 1,000,000 does, which is 8 MB, against 375 KB on its side.

What growing and shrinking cost depends on the pattern, which may be far larger than the grid.
- Squares, diamonds and discs up to radius 32 are applied in one pass over the grid.
- A larger square costs a few copies of the grid each time that its radius doubles. On 3 by 1,000,000, either way up, any radius up to a million takes under 0.1 s.
- Any other pattern may cost a copy or two of the grid for each of its horizontal runs, however long they are. A diamond or a disc has a run in each row, so a large one is slow, above all on a tall grid. A disc of radius 1,000 takes 0.4 s on 3 by 1,000,000, and 10 ms on its side. Ten times the radius takes ten times as long.

A slide costs about one overlap test for each step on which the mask's rectangle overlaps the grid, however large the mask is. It skips the other steps, and tests a mask that stands still only once, so a distant start or a high limit adds no time.

bench/regions/main.stet times the calls on regions, here on 4,000 by 4,000 bits and from the top left corner, as the best of six runs. The map's set bits are the free space around 3,000 scattered boxes, and the snake is one bit wide.

| Shape | Map | Snake | Noise, with corners | Checkerboard, with corners | Checkerboard, by sides |
|-|-:|-:|-:|-:|-:|
| A flood by hand, a bit at a time | 72 ms | 35 ms | | | |
| `flood` | 2 ms | 34 ms | 20 ms | 2 ms | 130 ns |
| `region_at` | 3.5 ms | 77 ms | 25 ms | 3.5 ms | 80 ns |
| `regions` | 3.5 ms | 55 ms | 26 ms | 3.5 ms | 245 ms |
| `reached_by` the top row | 4 ms | 57 ms | 25 ms | 4 ms | 1.2 ms |
| `without_specks` | 3.5 ms | 55 ms | 27 ms | 3.5 ms | 290 ms |
| `with_holes_filled` | 1.5 ms | 57 ms | 2 ms | 1.5 ms | 4.5 ms |

A flood takes up to a word at a time, so it gains nothing on an upright passage that's one bit wide. `flood` costs only as much as its region, and `region_at` a few times as much as the region's box, from any point and however large the grid is. A pick looks at no more than three times the box's width and height, or five times where that takes it right across the grid. For that, count each side of the box as 12 bits longer than it is.

`flood` works in place, and the other calls on up to three copies of the part that they look at, though `reached_by` always returns a grid of the whole size. A listed region takes 56 bytes, which is 450 MB for the eight million squares of that checkerboard.

Each of these calls also keeps 32 bytes for each opening that it has passed and has yet to go into. In open space that's a few hundred bytes in all, from any point, on a tall grid or a wide one, with or without corners. A shape with many openings can take more than the grid itself does, above all on a tall, narrow grid. Here is what floods were measured to add, as a multiple of the grid's memory.

| Shape | Tall, and 64 to 192 wide | 4,000 by 4,000 | 500,000 by 128 |
|-|-:|-:|-:|
| Open space with one bit in 100 blocked | 0.2 | 0.1 | under 0.1 |
| Dense noise, or a comb with a tooth in every other row | up to 4 | 0.3 | under 0.1 |
| An upright snake with a barb in every third row | up to 22 | 0.5 | under 0.1 |

For no shape do the openings take more than eight times the grid's memory, plus 1 KB for each of the region's rows. The lists that hold them may take up to three times that as they grow, and `without_specks` has two sets of those.

## What's proved
These hold for grids of every size, at every alignment and offset. A grid's bits are those that `is_set` reports.
- **A copy never alters a bit outside its clipped destination.** Each bit inside becomes the chosen operation of its source bit and its old value. That covers `copy_rect`, `draw` and `copy_within`.
- **A copy within a grid matches one from a snapshot,** however the two rectangles overlap.
- **Padding never affects counts or equality.** Every call that makes or changes a grid leaves its padding clear. That's the unused bits after each row, and a few spare words after them all. Two grids are equal exactly if they have the same size and the same bits, and `count` and `count_in` give the number of set bits.
- **A contact is real, and the first.** `touches` is true exactly if a set bit lies on a set bit. `first_contact` gives the first such position in reading order, and none only if there isn't one.
- **A slide never takes a step that leaves the mask touching the grid,** and ends at its start plus the step times the number of steps taken. It never goes past its limit, and stops short of it only if the next step is blocked, or the next offset wouldn't fit in an Int. It reports a contact just when it stops short for a blocked step, and that's the one that `first_contact` gives there.
- `set`, `fill`, `invert`, `shift`, both flips, `transposed` and `cropped` give every bit its right value. A new grid is clear, and no method changes a grid's size.
- `bounding_box` holds every set bit, and has one on each of its four edges. `trimmed` crops to it, and so loses none.
- `parse` refuses a picture exactly if its lines are uneven or have a character other than `#` and `.`, and otherwise sets a bit for each `#`. `text` writes the right character for each bit, with a newline between rows.
- `from_bytes` refuses bytes exactly if there are too many or too few. It reads each bit from its place in either order, and `to_bytes` writes it there, with a row's spare bits clear.
- **The regions divide up the bits exactly.** `regions` has each bit of the chosen value in just one, and two bits share one exactly if a chain of neighbors of that value joins them. A chain stays inside the grid and the rectangle, so **padding never joins, enlarges or becomes a region.** Each region's first point, count and box are right, and so is their order.
- **A flood never alters a bit outside its region.** It gives the value to every bit inside, and returns how many changed.
- `region_at`, `reached_by`, `without_specks` and `with_holes_filled` give just what the table under Regions says, going by the same chains.
- `grown` sets exactly the bits that the pattern covers when it's stamped on each set bit, and `shrunk` exactly those from which it covers only set bits. Both keep the grid's size, and take the bits beyond the edge to be `outside`.
- A `Pattern` has exactly the positions of its shape, or of its square, diamond or disc.
- `Op.of` returns an operation that follows any rule that it's given.
- No call can panic, however far away a rectangle or an offset is, except for `set` outside the grid. This doesn't cover `grown`, `shrunk`, `filled_by`, `Op.of` or making a `Pattern`, where it's only tested.
- Every call ends, provided that any function that you pass to it does.

The proofs leave these out:
- **Sizes that are negative or huge.** A negative width, height or radius panics in your own code, as you pass it or put it in a `Rect`. A grid, a crop, a pattern or a picture that's too large for memory ends the program. So check any size that comes from outside. Limit each side, and not just the area, since a grid that's 0 wide still prints a newline for each row.
- **Defaults.** The rules hold for the arguments that a call gets, and don't say which value it gets for one that you leave out.
- **Time.** They say nothing of how long a call takes.
- **The compiler.** They're about the source, and not the vector instructions that it's compiled to.

A claim in your own program, such as `claim never panics`, can rely on what's proved here. Its first `stet prove` then takes up to two minutes longer. A `must not panic` line doesn't use these proofs, and rejects calls such as `count` and `transposed`, so write the claim instead.

## What's only tested
These are compared with plain versions that go one bit at a time, on random grids and at the edges of words and vectors.
- That `grown`, `shrunk`, `filled_by` and making a `Pattern` don't panic. Their indexes and sums are checked at run time where they aren't proved to be in range.
- That `filled_by` asks its rule in reading order, and gives each bit its answer.
- The line, the column and the sizes that a refusal reports.

That each `Op`'s name has the result in the table above is tested for all four pairs of bits, and `Op.of` for all sixteen rules. The defaults are tested too. Another test checks that squares, diamonds and discs up to radius 32 take the one-pass path, and test/tall_squares.sh times larger squares on long grids, either way up. The proved calls are compared with plain versions too, and test/large.stet spot-checks a grid of a billion bits.

That a slide ends promptly from a distant start, or with the highest limit, is only tested.

The stack, time and memory of the calls on regions aren't proved. None of them recurses, and test/large_regions.stet runs them on a large snake, spiral, maze, nested rings and checkerboard, and picks and floods small regions among a billion bits. test/tall_floods.stet checks their peak memory on a tall, clear grid. tests/costs.tests limits what they allocate in open space, either way up, and what a pick allocates on a large grid. The memory for other shapes was measured by hand.
