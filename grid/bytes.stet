// Grids as bytes, for displays and image files. Rows go from top to bottom, and each takes a whole
// number of bytes.

part of bitgrid

// Which bit of a byte is its leftmost. PBM files have the high bit first, and XBM files the low.
pub type BitOrder = high_first | low_first

// The number of bytes doesn't match the grid's size.
pub data WrongSize { expected: i128, found: Size }

WrongSize is Shown {
  fn text(self) -> Text { "the grid takes {@expected} bytes, but there are {@found}" }
}

// The spare bits at the end of each row are ignored.
pub fn Grid.from_bytes(
  width: Size,
  height: Size,
  bytes: [u8],
  order: BitOrder = :high_first,
) -> Grid fails WrongSize {
  row_size = width.ceil_div(8)
  expected = i128(row_size) * height
  if bytes.size != expected { fail WrongSize { expected, found: bytes.size } }

  var grid = Grid.new(width, height)
  if not bytes.is_empty() { grid.read_rows(bytes, row_size, order) }
  grid
}

simd fn Grid.read_rows(edit self, bytes: [u8], row_size: Size, order: BitOrder) {
  // A vector that would run past the last byte is read from this copy of the end.
  tail_start = max(bytes.size - vector_bytes, 0)
  var tail = [u8(0); 2 * vector_bytes]
  tail[..bytes.size - tail_start].copy_from(bytes[tail_start..])

  each_tile(@strips, @height, (first, top) => {
    var tile = [[u64(0); lanes]; lanes]
    for i in 0..lanes {
      at = min(top + i, @height - 1) * row_size + 8 * first
      row = if at < tail_start { bytes[at..] } else { tail[at - tail_start..] }
      tile[i] = order.convert(load_bytes(row))
    }

    transpose_words(edit tile)
    for i in 0..lanes {
      if first + i < @strips { @set_rows(first + i, top, tile[i]) }
    }
  })
}

// Replaces eight rows of a strip, leaving out whatever is beyond the grid's edge.
inline fn Grid.set_rows(edit self, strip: Size, top: Size, rows: Vector) {
  proved require strip < @strips

  masks = first_lanes(@height - top, @strip_mask(strip))
  store_masked(edit @words, strip * @height + top, rows, masks)
  prove every x in @width..@strips * word_bits, y in 0..@height {
    not stored_bit(@words, @height, x, y)
  }
}

// The spare bits at the end of each row are clear.
pub simd fn Grid.to_bytes(self, order: BitOrder = :high_first) -> List<u8> {
  if @has_no_bits() { return [] }
  row_size = @width.ceil_div(8)
  var bytes = List.filled(row_size * @height + vector_bytes, u8(0))

  // A row's last vector runs on into the rows below, which are written after it.
  each_tile(@strips, @height, (first, top) => {
    var tile = [[u64(0); lanes]; lanes]
    for i in 0..lanes {
      tile[i] = order.convert(load(@words, min(first + i, @strips - 1) * @height + top))
    }

    transpose_words(edit tile)
    for i in 0..lanes {
      if top + i < @height {
        store_bytes(edit bytes[(top + i) * row_size + 8 * first..], tile[i])
      }
    }
  })

  bytes.truncate(row_size * @height)
  bytes
}

// Calls `visit` with the first strip and the top row of each tile of eight strips by eight rows.
// It takes the grid in bands, which stay in the cache, and each band from right to left.
inline fn each_tile(strips: Size, height: Size, visit: fn(Size, Size)) {
  band_rows = 64
  for band in 0..height by band_rows {
    for column in reverse 0..strips.ceil_div(lanes) {
      for top in band..min(band + band_rows, height) by lanes { visit(column * lanes, top) }
    }
  }
}

// Turns each word into eight little-endian bytes in this order, or back again.
inline fn BitOrder.convert(self, words: Vector) -> Vector {
  if self is :low_first { return words }
  var bytes = [u8(0); vector_bytes]
  store_bytes(edit bytes, words)
  for i in 0..vector_bytes { bytes[i] = bytes[i].reverse_bits() }
  load_bytes(bytes)
}
