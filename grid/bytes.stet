// Grids as bytes, for displays and image files. Rows go from top to bottom, and each takes a whole
// number of bytes.

part of bitgrid

// The number of bytes doesn't match the grid's size.
pub data WrongSize { expected: i128, found: Size }

WrongSize is Shown {
  fn text(self) -> Text { "the grid takes {@expected} bytes, but there are {@found}" }
}

// The spare bits at the end of each row are ignored.
pub fn Grid.from_bytes(
  width: Size,
  height: Size,
  bytes: [u8],
  order: BitOrder = :high_first,
) -> Grid fails WrongSize {
  claim never panics
  claim succeeds == (bytes.size == (width + 7) / 8 * height)
  claim if succeeds { result.width == width and result.height == height }
  claim if succeeds {
    every x in 0..width, y in 0..height {
      result.is_set(x, y) == order.is_set(bytes, y * ((width + 7) / 8), x)
    }
  }

  row_size = width.ceil_div(8)
  expected = i128(row_size) * height
  if bytes.size != expected { fail WrongSize { expected, found: bytes.size } }

  var grid = Grid.new(width, height)
  if not bytes.is_empty() { grid.read_rows(bytes, row_size, order) }
  grid
}

simd fn Grid.read_rows(edit self, bytes: [u8], row_size: Size, order: BitOrder) {
  require row_size == @width.ceil_div(8), bytes.size == row_size * @height
  claim never panics
  claim every x in 0..@width, y in 0..@height {
    @is_set(x, y) == order.is_set(bytes, y * row_size, x)
  }

  // A vector that would run past the last byte is read from this copy of the end.
  tail_start = max(bytes.size - vector_bytes, 0)
  var tail = [u8(0); 2 * vector_bytes]
  tail[..bytes.size - tail_start].copy_from(bytes[tail_start..])

  for band in 0..@height by tile_band_rows {
    invariant @agrees_before(bytes, @width, order, band, @tile_columns(), band)

    for column in reverse 0..@tile_columns() {
      invariant @agrees_before(bytes, @width, order, band, column - 1, band)

      for top in band..min(band + tile_band_rows, @height) by lanes {
        invariant @agrees_before(bytes, @width, order, band, column, top)

        var tile = [[u64(0); lanes]; lanes]
        for i in 0..lanes {
          invariant every row in 0..i, x in 0..tile_width {
            if @bounds().has(column * tile_width + x, top + row) {
              vector_bit(tile[row], x)
                == order.is_set(bytes, (top + row) * row_size, column * tile_width + x)
            }
          }

          at = min(top + i, @height - 1) * row_size + column * vector_bytes
          tile[i] = order.load(bytes, tail, at)
        }

        @set_tile(column, top, tile)
      }
    }
  }
}

// The spare bits at the end of each row are clear.
pub simd fn Grid.to_bytes(self, order: BitOrder = :high_first) -> List<u8> {
  spec size = (@width + 7) / 8

  claim never panics
  claim result.size == size * @height
  claim every x in 0..8 * size, y in 0..@height {
    order.is_set(result, y * size, x) == @is_set(x, y)
  }

  if @has_no_bits() { return [] }
  row_size = @width.ceil_div(8)
  var bytes = List.filled(row_size * @height + vector_bytes, u8(0))
  for band in 0..@height by tile_band_rows {
    invariant @agrees_before(bytes, 8 * row_size, order, band, @tile_columns(), band)

    for column in reverse 0..@tile_columns() {
      invariant @agrees_before(bytes, 8 * row_size, order, band, column - 1, band)

      for top in band..min(band + tile_band_rows, @height) by lanes {
        invariant @agrees_before(bytes, 8 * row_size, order, band, column, top)

        tile = @tile(column, top)
        for i in 0..lanes {
          invariant @agrees_before(bytes, 8 * row_size, order, band, column, top + i)

          if top + i < @height {
            order.store_row(edit bytes, row_size, column, top + i, tile[i])
          }
        }
      }
    }
  }

  bytes.truncate(row_size * @height)
  bytes
}

// Whether the grid and the bytes agree, in the first `width` columns of the tiles before this one.
spec fn Grid.agrees_before(
  self,
  bytes: [u8],
  width: Int,
  order: BitOrder,
  band: Int,
  column: Int,
  top: Int,
) -> Bool {
  every x in 0..width, y in 0..@height {
    end = if x / tile_width > column {
      band + tile_band_rows
    } else if x / tile_width == column {
      top
    } else {
      band
    }

    y >= end or @is_set(x, y) == order.is_set(bytes, y * ((width + 7) / 8), x)
  }
}
