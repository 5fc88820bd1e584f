# Notes

## Open questions about the spec
- **Which contact is "first"?** We take reading order (top row, then leftmost), and give the point in the coordinates of the grid that was asked.
- **What lies beyond the edge when a shape grows or shrinks?** We take clear bits unless the caller says otherwise, so a shape that meets the edge shrinks from there too. The grid keeps its size.
- **What if a copy's source rectangle hangs over the source's edge?** That part is clipped, and the destination under it is left alone. It isn't read as clear bits.
- **Should a grid with no bits survive being written as text?** It doesn't: 3 by 0 is read back as 0 by 0, and 0 by 3 as 0 by 2, since no newline follows the last row. Ending every row with one would keep the height, but change every picture.
- **May a pattern's origin be outside its shape?** We panic, so a 0 by 0 shape, such as a trimmed blank one, can't be a pattern. The alternative is to accept any origin.

## Rules that must always hold
1. A copy never alters a bit outside its clipped destination.
2. Each bit inside it becomes the chosen operation of its source bit and its old value, at any alignment.
3. A copy within one grid gives what copying from a snapshot would, however the two rectangles overlap.
4. Padding at the end of a row never affects a count or equality. It stays clear, and so do the spare words after the last strip.
5. Two masks touch exactly when a set bit of one lies on a set bit of the other, and the contact that's reported is the first.
6. Flipping, transposing and cropping to the set bits never lose or invent a set bit.
7. No position or offset, however far away, makes a call that clips crash or wrap around.

## Other rules
- Grids are equal only if their sizes are, so a 0 by 2 grid isn't equal to a 0 by 3 one. A side may be 0, and only memory limits a grid's size.
- Masks that are only side by side don't touch.
- A shift doesn't wrap around. The bits that leave the grid are lost.
- A crop always has its rectangle's size, and is clear where that's outside the grid.
- A grid with no set bits has no bounding box, and is trimmed to 0 by 0.
- Growing stamps the pattern as it's drawn, and shrinking keeps the positions where it fits as it's drawn. An empty pattern grows any shape to nothing, and shrinks it to a full grid.
- A picture with uneven lines or any other character is refused, as are bytes of the wrong length. A picture may start with a byte order mark, and end its lines with CR LF. A row's spare bits are ignored when bytes are read, and written as 0.
