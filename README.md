# bitgrid
This Stet package gives you a dense grid of bits, for collision masks, monochrome displays and occupancy maps. You can draw one grid on another, test whether two touch, grow or shrink a shape, and find its connected regions. Each row is packed into 64-bit words, so the calls work on a word or more at a time, at any alignment.

## Getting started
Run `stet add PATH/TO/THIS/FOLDER local/bitgrid` in your project. This program then draws a rock on a floor, finds where a mask hits it, and grows the map by one bit.

```stet
import local/bitgrid { Grid, Pattern, Point, Rect }

fn main() {
  var map = Grid.new(8, 4)
  map.fill(Rect { x: 0, y: 3, width: 8, height: 1 })
  rock = Grid.parse(".#.\n###")
  map.draw(rock, Point { x: 4, y: 1 })

  if map.first_contact(Grid.parse("###"), Point { x: 2, y: 2 }) is some(contact) {
    Console.print("Hit at ({contact.x}, {contact.y})")
  }

  Console.print("{map.grown(Pattern.diamond(1))}")
}
```
```text
Hit at (4, 2)
.....#..
....###.
########
########
```
There's a longer example in demo/main.stet.

## Calls
x counts from the left and y from the top, both from 0. Rectangles and offsets may lie anywhere, and are clipped.

| Call | What it does |
|-|-|
| `Grid.new(width, height)`, `Grid.filled_by(width, height, (x, y) => …)` | Make a grid. The rule is asked once for each bit, in reading order. |
| `Grid.parse(picture)`, `text()`, `"{grid}"` | Read and write lines of `#` and `.`. A grid with no bits needn't keep its size as text: 0 by 3 is read back as 0 by 2. |
| `Grid.from_bytes(width, height, bytes, order)`, `to_bytes(order)` | Read and write rows of whole bytes. The order is `:high_first` unless you say `:low_first`. |
| `width`, `height`, `bounds()`, `contains(x, y)` | Give its size. |
| `is_set(x, y)`, `set(x, y, value = true)` | Read and write one bit. No bit outside the grid is set, and writing one panics. |
| `fill(rect, value = true)`, `invert(rect)` | Change a rectangle. |
| `count()`, `count_in(rect)` | Count set bits. |
| `copy_rect(source, rect, to, op = :replace)` | Copy a rectangle of another grid. |
| `copy_within(rect, to, op = :replace)` | Copy within one grid, as if from a snapshot. |
| `draw(source, at, op = :union)` | Copy all of another grid. |
| `shift(dx, dy, vacated = false)` | Move every bit right and down. |
| `flip_horizontal()`, `flip_vertical()` | Swap left and right, or top and bottom, in place. |
| `transposed()` | Return it with rows and columns swapped. |
| `cropped(rect)`, `trimmed()`, `bounding_box()` | Return a rectangle of it, crop to the set bits, or say where they are. |
| `touches(other, at)`, `first_contact(other, at)` | Lay another grid at `at`, and test for a set bit in common or find the first in reading order. |
| `slide(mask, from, step, max_steps)` | Move a mask a step at a time, and stop short of the first step that would leave it touching the grid. |
| `grown(pattern, outside = false)`, `shrunk(pattern, outside = false)` | Return it dilated or eroded. `outside` is the value of the bits beyond the edge. |
| `Pattern.square(radius)`, `diamond(radius)`, `disc(radius)`, `Pattern.new(shape, origin)` | Make a pattern. An origin that's outside its shape's grid panics. |

To turn a grid a quarter turn clockwise, transpose it and then call `flip_horizontal()`. To turn it counterclockwise, transpose it and then call `flip_vertical()`.

An `Op` says what a source bit s does to a destination bit d. All sixteen are there, and `Op.of((s, d) => …)` finds one by its rule.

| Op | Result | Op | Result |
|-|-|-|-|
| `:replace` | s | `:not_source` | not s |
| `:union` | s or d | `:nor` | not (s or d) |
| `:intersect` | s and d | `:nand` | not (s and d) |
| `:xor` | s != d | `:xnor` | s == d |
| `:erase` | d and not s | `:or_not_destination` | s or not d |
| `:source_only` | s and not d | `:or_not_source` | d or not s |
| `:keep` | d | `:invert` | not d |
| `:set` | true | `:clear` | false |

## Slides
This program drops a piece into two wells. The second is full, so the piece still touches it where the slide ends, and isn't drawn.

```stet
import local/bitgrid { Grid, Point }

fn main() {
  piece = Grid.parse("##")
  for picture in ["...\n...\n.#.\n###", ".#.\n###"] {
    var well = Grid.parse(picture)
    fall = well.slide(piece, from: Point { x: 0, y: 0 }, step: Point { x: 0, y: 1 }, max_steps: 20)
    has_landed = fall.contact is not none and not well.touches(piece, fall.end)
    if has_landed { well.draw(piece, fall.end) }
    Console.print("Landed: {has_landed}\n{well}")
  }
}
```
```text
Landed: true
...
##.
.#.
###
Landed: false
.#.
###
```
A `Slide` has the number of `steps` taken and the offset at the `end`. If the mask was blocked, `contact` is the first that its next step would have made, in the grid's coordinates.

- A step goes so far right and so far down, and either may be negative or zero. A limit of zero or less takes no step and gives no contact.
- Only the offsets that steps land on are tested. So a long step can jump a thin wall, and a mask that starts in contact can step free.
- The grid's edge isn't a wall. A mask may start outside, come in and leave.
- The limit may be as high as `Int.max_value()`. If the next offset wouldn't fit in an Int, the slide stops there, short of its limit and with no contact.

## Regions
A region is a largest group of bits of one value that are joined through neighbors. `neighbors` is `:sides` unless you say `:sides_and_corners`. Nothing joins through the outside of the grid.

| Call | What it does |
|-|-|
| `regions(value = true, neighbors, within)` | List the regions of that value, in reading order of their first points. A `Region` has its `first` point, its `count` of bits and its bounding `box`. |
| `region_at(at, neighbors, within)` | Return the `region` at a point, whichever value its bit has, with a `mask` the size of its box. A point outside has none. |
| `flood(from, value = true, neighbors, within)` | Give a point's whole region a value, in place, and return how many bits changed. A point outside changes nothing. |
| `reached_by(mask, at, value = true, neighbors, within)` | Lay a mask at `at`. Return a grid of this one's size, with just those regions of that value set that have a bit under a set bit of the mask. |
| `without_specks(min_count, neighbors)` | Return it without its regions of set bits that have fewer bits than that. |
| `with_holes_filled(neighbors)` | Return it with every clear region set that has no bit in the first or last row or column. `neighbors` is for the set bits, and clear bits join the other way. |

`within` is a rectangle, which is the whole grid unless you give one, as in `map.flood(robot, within: room)`. Bits outside it count as outside the grid. Points and boxes stay in the whole grid's coordinates.

## Limits and costs
Most calls take nanoseconds on a sprite, microseconds on a million bits and milliseconds on hundreds of millions. These are the cases to plan for.
- **Check any size that comes from outside.** A negative width, height or radius panics in your own code, as you pass it or put it in a `Rect`. A grid, a crop, a pattern or a picture that's too large for memory ends the program. Limit each side, and not just the area, since a grid that's 0 wide still prints a newline for each row.
- **A long, thin grid costs the most for each bit,** whichever way up it is. A row takes 8 bytes for every 64 columns or part of that. So 3 by 1,000,000 takes as much time and memory as 64 by 1,000,000 does, which is 8 MB.
- **A large disc or diamond is slow,** above all on a tall grid. A disc of radius 1,000 takes 0.4 s on 3 by 1,000,000, and ten times the radius takes ten times as long. A square of any radius up to a million takes under 0.1 s there, either way up.
- **A slide costs about one overlap test for each step** on which the mask's rectangle overlaps the grid, however large the mask is. A distant start or a high limit adds no time, even for a mask that stands still.
- **The calls on regions need memory.** `flood` works in place, but the others take up to three copies of the part that they look at, and `reached_by` always returns a grid of the whole size. A listed region takes 56 bytes, which comes to 450 MB for a checkerboard of 4,000 by 4,000.
- **A shape with many openings needs more.** A call on regions keeps 32 bytes for each opening that it has passed and has yet to go into. In open space that's a few hundred bytes in all, from any point, on a tall grid or a wide one, with or without corners. But on a tall, narrow grid, dense noise was measured to add up to 4 times the grid's memory, and a barbed snake up to 22 times.

You'll need the rest less often.
- Squares, diamonds and discs up to radius 32 are applied in one pass. A larger square costs a few copies of the grid each time that its radius doubles. Any other pattern may cost a copy or two for each of its horizontal runs, however long they are. A pattern may be far larger than the grid.
- `flood` costs only as much as its region. It takes up to a word at a time, so it gains nothing on an upright passage that's one bit wide.
- `region_at` costs a few times as much as the region's box, from any point and however large the grid is. It looks at no more than three times the box's width and height, or five times where that takes it right across the grid. For that, count each side of the box as 12 bits longer than it is.
- The openings never take more than eight times the grid's memory, plus 1 KB for each of the region's rows. The lists that hold them may take up to three times that as they grow, and `without_specks` has two sets of those.
- `text()` takes half the memory of `"{grid}"`, which copies the picture.

The measurements are in bench/README.md.

## What's proved
These hold for grids of every size, at every alignment and offset. A grid's bits are those that `is_set` reports. The proofs are about the source, and not the vector instructions that it's compiled to. They leave out the negative and huge sizes that are described under Limits and costs.
- **A copy never alters a bit outside its clipped destination.** Each bit inside becomes the chosen operation of its source bit and its old value. That covers `copy_rect`, `draw` and `copy_within`.
- **A copy within a grid matches one from a snapshot,** however the two rectangles overlap.
- **Padding never affects counts or equality.** Every call that makes or changes a grid leaves its padding clear. That's the unused bits after each row, and a few spare words after them all. Two grids are equal exactly if they have the same size and the same bits, and `count` and `count_in` give the number of set bits.
- **A contact is real, and the first.** `touches` is true exactly if a set bit lies on a set bit. `first_contact` gives the first such position in reading order, and none only if there isn't one.
- **A slide never takes a step that leaves the mask touching the grid,** and ends at its start plus the step times the number of steps taken. It never goes past its limit, and stops short of it only if the next step is blocked, or the next offset wouldn't fit in an Int. It reports a contact just when it stops short for a blocked step, and that's the one that `first_contact` gives there.
- `set`, `fill`, `invert`, `shift`, both flips, `transposed` and `cropped` give every bit its right value. A new grid is clear, and no method changes a grid's size.
- `bounding_box` holds every set bit, and has one on each of its four edges. `trimmed` crops to it, and so loses none.
- `parse` refuses a picture exactly if its lines are uneven or have a character other than `#` and `.`, and otherwise sets a bit for each `#`. `text` writes the right character for each bit, with a newline between rows.
- `from_bytes` refuses bytes exactly if there are too many or too few. It reads each bit from its place in either order, and `to_bytes` writes it there, with a row's spare bits clear.
- **The regions divide up the bits exactly.** `regions` has each bit of the chosen value in just one, and two bits share one exactly if a chain of neighbors of that value joins them. A chain stays inside the grid and the rectangle, so **padding never joins, enlarges or becomes a region.** Each region's first point, count and box are right, and so is their order.
- **A flood never alters a bit outside its region.** It gives the value to every bit inside, and returns how many changed.
- `region_at`, `reached_by`, `without_specks` and `with_holes_filled` give just what the table under Regions says, going by the same chains.
- `grown` sets exactly the bits that the pattern covers when it's stamped on each set bit, and `shrunk` exactly those from which it covers only set bits. Both keep the grid's size, and take the bits beyond the edge to be `outside`.
- A `Pattern` has exactly the positions of its shape, or of its square, diamond or disc.
- `Op.of` returns an operation that follows any rule that it's given.
- No call can panic, however far away a rectangle or an offset is, except for `set` outside the grid. This doesn't cover `grown`, `shrunk`, `filled_by`, `Op.of` or making a `Pattern`.
- Every call ends, provided that any function that you pass to it does.

A claim in your own program, such as `claim never panics`, can rely on what's proved here. Its first `stet prove` may then take a few minutes longer. A `must not panic` line doesn't use these proofs, and rejects calls such as `count` and `transposed`, so write the claim instead.

## What's only tested
Tests compare the calls with plain versions that go one bit at a time, on random grids and at the edges of words and vectors. They also spot-check a grid of a billion bits. These things are tested, but not proved.
- `grown`, `shrunk`, `filled_by`, `Op.of` and making a `Pattern` don't panic. Their indexes and sums are checked at run time where they aren't proved to be in range.
- `filled_by` asks its rule in reading order, and gives each bit its answer.
- A refusal reports the right line, column or sizes.
- Each `Op` has the result that its table gives, and each argument that you leave out gets the default that's shown.
- Small squares, diamonds and discs take one pass, and large squares are quick on long grids.
- A slide ends promptly from a distant start, or with the highest limit.
- The calls on regions finish on a large snake, spiral, maze, rings and checkerboard, without overflowing the stack. They add little memory in open space, and a small pick or flood stays cheap on a huge grid.

No time or memory is proved. The other costs on this page were measured or worked out by hand.
