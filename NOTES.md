# Notes

## Open questions about the spec
None.

## Rules that must always hold
1. A copy never alters a bit outside its clipped destination. Each bit inside becomes the chosen operation of its source bit and its old value, at any alignment. Within one grid, that's what copying from a snapshot would give, however the two rectangles overlap.
2. Padding at the end of a row stays clear, and so do the spare words after the last strip. It never affects a count or equality, and never joins, enlarges or becomes a region.
3. Two masks touch exactly when a set bit of one lies on a set bit of the other, and the contact that's reported is the first.
4. Flipping, transposing and cropping to the set bits never lose or invent a set bit.
5. No position or offset, however far away, makes a call that clips crash or wrap around.
6. The regions divide up the bits exactly: each bit of the chosen value is in just one, and two bits share one exactly if a chain of neighbors of that value joins them. A bit outside a call's rectangle never joins, enlarges or becomes a region. Listing, picking, flooding, reaching, removing specks and filling holes all agree on this, and a flood never alters a bit outside its region.
7. A slide never takes a step that leaves the mask touching the grid, and ends at its start plus the step times the number of steps taken. A contact that it reports is the one that the overlap test gives, one step on from there.
8. What README.md says of a call's time and memory holds for tall and wide grids alike, and from any starting point.
   - No shape makes a call on regions overflow the stack, or its time or memory grow much faster than the grid's area.
   - Picking or flooding a small region costs little, however large the grid is. A pick takes at most a few times the time and memory that it does on a grid twice as wide and tall as the region's box.
   - In open space, a flood adds a few hundred bytes in all, with or without corners. The other calls on regions add no more than that to their three copies.
   - Growing or shrinking a 3 by 1,000,000 grid by a square of any radius up to its height takes under a second.

## Other rules
- A first contact is in the coordinates of the grid that was asked.
- The part of a copy's rectangle that hangs over the source's edge is clipped, and the destination under it is left alone.
- A side may be 0, and only memory limits a grid's size.
- A shift doesn't wrap around. The bits that leave the grid are lost.
- A crop always has its rectangle's size, and is clear where that's outside the grid.
- A grid with no set bits has no bounding box, and is trimmed to 0 by 0.
- An empty pattern grows any shape to nothing, and shrinks it to a full grid.
- A picture may start with a byte order mark, and end its lines with CR LF.
- A row's spare bits are ignored when bytes are read.
- A mask reaches nothing by its bits that are outside the grid or the rectangle.
