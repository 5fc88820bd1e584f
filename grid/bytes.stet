// Grids as bytes, for displays and image files. Rows go from top to bottom, and each takes a whole
// number of bytes.

part of bitgrid

// Which bit of a byte is its leftmost. PBM files have the high bit first, and XBM files the low.
pub type BitOrder = high_first | low_first

// The number of bytes doesn't match the grid's size.
pub data WrongSize { expected: i128, found: Size }

WrongSize is Shown {
  fn text(self) -> Text { "the grid takes {@expected} bytes, but there are {@found}" }
}

// The spare bits at the end of each row are ignored.
pub fn Grid.from_bytes(
  width: Size,
  height: Size,
  bytes: [u8],
  order: BitOrder = :high_first,
) -> Grid fails WrongSize {
  row_size = width.ceil_div(8)
  expected = i128(row_size) * height
  if bytes.size != expected { fail WrongSize { expected, found: bytes.size } }

  var grid = Grid.new(width, height)
  if bytes.is_empty() { return grid }
  for y in 0..height {
    line = bytes.chunk(y, row_size)
    for strip in 0..grid.strips {
      word = order.convert(line[8 * strip..].load_le64_padded())
      grid.strip(strip)[y] = word & grid.strip_mask(strip)
    }
  }

  grid
}

// The spare bits at the end of each row are clear.
pub fn Grid.to_bytes(self, order: BitOrder = :high_first) -> List<u8> {
  row_size = @width.ceil_div(8)
  var bytes = List.filled(row_size * @height, u8(0))
  if bytes.is_empty() { return bytes }
  for y in 0..@height {
    for i, edit byte in bytes.chunk(y, row_size) {
      byte = u8.wrap(order.convert(@strip(i / 8)[y]) >> (i % 8 * 8))
    }
  }

  bytes
}

// Turns a word into eight little-endian bytes in this order, or back again.
fn BitOrder.convert(self, word: u64) -> u64 {
  match self {
    :high_first => word.reverse_bits().swap_bytes()
    :low_first => word
  }
}
