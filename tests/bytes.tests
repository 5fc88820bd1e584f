import bitgrid { BitOrder, Grid, WrongSize }
import random
import ./samples { longest_side }

test "the bytes of a grid, worked by hand" {
  grid = Grid.parse("##......#.\n.......#.#")
  expect grid.to_bytes() == [0xc0, 0x80, 0x01, 0x40]
  expect grid.to_bytes(:low_first) == [0x03, 0x01, 0x80, 0x02]
  expect Grid.from_bytes(10, 2, [0xc0, 0x80, 0x01, 0x40]) == grid
}

test "bytes are read and written at every width, whatever their spare bits hold" {
  var rng = random.new(1)
  order = each(BitOrder.all)
  large = [(1, 300), (480, 17), (505, 8), (512, 9), (513, 7), (600, 259), (1100, 24), (5000, 1)]
  for (width, height) in List.filled_by(201, side => (side, 3)) + large.list() {
    row_size = (width + 7) / 8
    bytes = rng.bytes(height * row_size)
    var expected = Grid.new(width, height), cleaned = List.filled(bytes.size, u8(0))
    for y in 0..height {
      for x in 0..width {
        at = y * row_size + x / 8
        bit = bytes[at] & (u8(1) << if order is :low_first { x % 8 } else { 7 - x % 8 })
        expected.set(x, y, bit != 0)
        cleaned[at] |= bit
      }
    }

    expect Grid.from_bytes(width, height, bytes, order) == expected
    expect expected.to_bytes(order) == cleaned
  }
}

test "too few or too many bytes are refused, before any memory is taken" {
  expect Grid.from_bytes(9, 2, [0, 0, 0]) fails WrongSize { expected: 4, found: 3 }
  expect Grid.from_bytes(0, 2, [0]) fails WrongSize { expected: 0, found: 1 }
  expect Grid.from_bytes(longest_side, longest_side, []) fails WrongSize { .. }
  expect "{WrongSize { expected: 4, found: 3 }}" == "the grid takes 4 bytes, but there are 3"
}
