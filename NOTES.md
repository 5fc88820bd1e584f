# Notes

## Open questions about the spec
None.

## Rules that must always hold
1. A copy never alters a bit outside its clipped destination.
2. Each bit inside it becomes the chosen operation of its source bit and its old value, at any alignment.
3. A copy within one grid gives what copying from a snapshot would, however the two rectangles overlap.
4. Padding at the end of a row never affects a count or equality. It stays clear, and so do the spare words after the last strip.
5. Two masks touch exactly when a set bit of one lies on a set bit of the other, and the contact that's reported is the first.
6. Flipping, transposing and cropping to the set bits never lose or invent a set bit.
7. No position or offset, however far away, makes a call that clips crash or wrap around.
8. The regions divide up the bits exactly: each bit of the chosen value is in just one, and two bits share one exactly if a chain of neighbors of that value joins them. Listing, picking, flooding, reaching, removing specks and filling holes all agree on this.
9. A flood never alters a bit outside its region.
10. Padding never joins, enlarges or becomes a region. Nor does a bit outside the rectangle that a call is given.
11. No shape makes a call on regions overflow the stack, or its time or memory grow much faster than the grid's area. Picking or flooding a small region costs little, however large the grid is.
12. A slide never takes a step that leaves the mask touching the grid.
13. A slide ends at its start plus the step times the number of steps taken.
14. A contact that a slide reports is the one that the overlap test gives, one step on from the end.
15. Flooding open space adds less than one grid's memory, from any point, whichever way up the grid is, with or without corners. The other calls on regions add no more than that to their three copies.
16. What README.md says of a call's time and memory holds for tall and wide grids alike, and from any starting point.

## Other rules
- The first contact is the first in reading order (top row, then leftmost), in the coordinates of the grid that was asked.
- Bits beyond the edge are clear unless the caller says otherwise, so a shape that meets the edge shrinks from there too.
- The part of a copy's rectangle that hangs over the source's edge is clipped, and the destination under it is left alone.
- A pattern's origin must lie within its shape's grid, so a 0 by 0 shape can't be a pattern.
- A grid with no bits needn't keep its size as text.
- A program that imports the package needn't be able to say `must not panic`.
- Grids are equal only if their sizes are, so a 0 by 2 grid isn't equal to a 0 by 3 one. A side may be 0, and only memory limits a grid's size.
- Masks that are only side by side don't touch.
- A shift doesn't wrap around. The bits that leave the grid are lost.
- A crop always has its rectangle's size, and is clear where that's outside the grid.
- A grid with no set bits has no bounding box, and is trimmed to 0 by 0.
- Growing stamps the pattern as it's drawn, and shrinking keeps the positions where it fits as it's drawn. An empty pattern grows any shape to nothing, and shrinks it to a full grid.
- A picture with uneven lines or any other character is refused, as are bytes of the wrong length. A picture may start with a byte order mark, and end its lines with CR LF. A row's spare bits are ignored when bytes are read, and written as 0.
- A flood that gives a region the value that it already has changes nothing, and returns 0.
- A mask reaches nothing by its bits that are outside the grid or the rectangle.
- Removing the regions of fewer than 1 bit, or of fewer than any lower number, removes none.
- A lone bit is a region of 1 bit, with corners too, so it's removed like any other speck.
- From any of a region's points, picking it on a large grid takes at most a few times the time and memory that it does on one twice as wide and tall as its box.
- Growing or shrinking a 3 by 1,000,000 grid by a square of any radius up to its height takes under a second.
- A slide stops at the last offset that fits in an Int, with no contact. It may cost one overlap test for each step over the grid, however large the mask is.
- A negative width, height or radius panics in the caller.
- A grid, crop, pattern or picture that's too large for memory ends the program.
