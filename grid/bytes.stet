// Grids as bytes, for displays and image files. Rows go from top to bottom, and each takes a whole
// number of bytes.

part of bitgrid

// Which bit of a byte is its leftmost. PBM files have the high bit first, and XBM files the low.
pub type BitOrder = high_first | low_first

// Whether column x is set in the row whose bytes begin at `start`.
spec fn BitOrder.is_set(self, bytes: [u8], start: Int, x: Size) -> Bool {
  bit_at(bytes.get(start + x / 8) else 0, if self is :low_first { x % 8 } else { 7 - x % 8 })
}

// The number of bytes doesn't match the grid's size.
pub data WrongSize { expected: i128, found: Size }

WrongSize is Shown {
  fn text(self) -> Text { "the grid takes {@expected} bytes, but there are {@found}" }
}

// The spare bits at the end of each row are ignored.
pub fn Grid.from_bytes(
  width: Size,
  height: Size,
  bytes: [u8],
  order: BitOrder = :high_first,
) -> Grid fails WrongSize {
  claim never panics
  claim succeeds == (bytes.size == (width + 7) / 8 * height)
  claim if succeeds { result.width == width and result.height == height }
  claim if succeeds {
    every x in 0..width, y in 0..height {
      result.is_set(x, y) == order.is_set(bytes, y * ((width + 7) / 8), x)
    }
  }

  row_size = width.ceil_div(8)
  expected = i128(row_size) * height
  if bytes.size != expected { fail WrongSize { expected, found: bytes.size } }

  var grid = Grid.new(width, height)
  if not bytes.is_empty() { grid.read_rows(bytes, row_size, order) }
  grid
}

simd fn Grid.read_rows(edit self, bytes: [u8], row_size: Size, order: BitOrder) {
  require row_size == @width.ceil_div(8), bytes.size == row_size * @height
  claim never panics
  claim every x in 0..@width, y in 0..@height {
    @is_set(x, y) == order.is_set(bytes, y * row_size, x)
  }

  // A vector that would run past the last byte is read from this copy of the end.
  tail_start = max(bytes.size - vector_bytes, 0)
  var tail = [u8(0); 2 * vector_bytes]
  tail[..bytes.size - tail_start].copy_from(bytes[tail_start..])

  for band in 0..@height by tile_band_rows {
    invariant @agrees_before(bytes, row_size, order, band, @tile_columns(), band)

    for column in reverse 0..@tile_columns() {
      invariant @agrees_before(bytes, row_size, order, band, column - 1, band)

      for top in band..min(band + tile_band_rows, @height) by lanes {
        invariant @agrees_before(bytes, row_size, order, band, column, top)

        var tile = [[u64(0); lanes]; lanes]
        for i in 0..lanes {
          invariant every row in 0..i, x in 0..tile_width {
            if @bounds().has(column * tile_width + x, top + row) {
              vector_bit(tile[row], x)
                == order.is_set(bytes, (top + row) * row_size, column * tile_width + x)
            }
          }

          at = min(top + i, @height - 1) * row_size + column * vector_bytes
          tile[i] = order.load(bytes, tail, at)
        }

        @set_tile(column, top, tile)
      }
    }
  }
}

// Reads the vector that starts at a byte. `tail` begins with the last vector's worth of bytes.
inline fn BitOrder.load(self, bytes: [u8], tail: [u8], at: Size) -> Vector {
  proved require at < bytes.size, tail.size == 2 * vector_bytes
  proved require bytes.last_items(vector_bytes).is_prefix_of(tail)
  claim never panics
  claim every x in 0..tile_width {
    at + x / 8 >= bytes.size or vector_bit(result, x) == @is_set(bytes, at, x)
  }

  tail_start = max(bytes.size - vector_bytes, 0)
  @convert(load_bytes(if at < tail_start { bytes[at..] } else { tail[at - tail_start..] }))
}

// Replaces a tile, given a vector for each of its rows.
inline fn Grid.set_tile(edit self, column: Size, top: Size, take tile: [Vector; lanes]) {
  proved require top < @height, column < @tile_columns()
  claim never panics
  claim every x in 0..@width, y in 0..@height {
    is_replaced = x / tile_width == column and top <= y < top + lanes
    @is_set(x, y)
      == if is_replaced {
        vector_bit((old tile)[y - top], x % tile_width)
      } else {
        (old self).is_set(x, y)
      }
  }

  first = column * lanes
  transpose_words(edit tile)
  for i in 0..lanes {
    invariant every x in 0..@width, y in 0..@height {
      is_replaced = first <= x / word_bits < first + i and top <= y < top + lanes
      @is_set(x, y)
        == if is_replaced {
          vector_bit((old tile)[y - top], x % tile_width)
        } else {
          (old self).is_set(x, y)
        }
    }

    if first + i < @strips { @set_rows(first + i, top, tile[i]) }
  }
}

// A tile is eight strips by eight rows. Tiles are taken in bands, which stay in the cache, and each
// band a column of tiles at a time, from right to left.
const tile_width = lanes * word_bits
const tile_band_rows = 64

inline fn Grid.tile_columns(self) -> Size { @strips.ceil_div(lanes) }

spec fn vector_bit(row: Vector, x: Int) -> Bool {
  0 <= x < tile_width and bit_at(row[x / word_bits], x % word_bits)
}

// Whether the grid and the bytes agree in every tile that's taken before this one.
spec fn Grid.agrees_before(
  self,
  bytes: [u8],
  row_size: Int,
  order: BitOrder,
  band: Int,
  column: Int,
  top: Int,
) -> Bool {
  every x in 0..@width, y in 0..@height {
    end = if x / tile_width > column {
      band + tile_band_rows
    } else if x / tile_width == column {
      top
    } else {
      band
    }

    y >= end or @is_set(x, y) == order.is_set(bytes, y * row_size, x)
  }
}

// Replaces eight rows of a strip, leaving out whatever is beyond the grid's edge.
inline fn Grid.set_rows(edit self, strip: Size, top: Size, rows: Vector) {
  proved require strip < @strips, top < @height
  claim never panics
  claim every x in 0..@width, y in 0..@height {
    is_replaced = x / word_bits == strip and top <= y < top + lanes
    @is_set(x, y)
      == if is_replaced { bit_at(rows[y - top], x % word_bits) } else { (old self).is_set(x, y) }
  } by {
    strips_are_apart(x / word_bits, strip, @height)
  }

  masks = first_lanes(@height - top, @strip_mask(strip))
  store_masked(edit @words, strip * @height + top, rows, masks)
  prove every x in @width..@strips * word_bits, y in 0..@height {
    not stored_bit(@words, @height, x, y)
  }
}

// The spare bits at the end of each row are clear.
pub simd fn Grid.to_bytes(self, order: BitOrder = :high_first) -> List<u8> {
  if @has_no_bits() { return [] }
  row_size = @width.ceil_div(8)
  var bytes = List.filled(row_size * @height + vector_bytes, u8(0))

  // A row's last vector runs on into the rows below, which are written after it.
  each_tile(@strips, @height, (first, top) => {
    var tile = [[u64(0); lanes]; lanes]
    for i in 0..lanes {
      tile[i] = order.convert(load(@words, min(first + i, @strips - 1) * @height + top))
    }

    transpose_words(edit tile)
    for i in 0..lanes {
      if top + i < @height {
        store_bytes(edit bytes[(top + i) * row_size + 8 * first..], tile[i])
      }
    }
  })

  bytes.truncate(row_size * @height)
  bytes
}

// Calls `visit` with the first strip and the top row of each tile of eight strips by eight rows.
// It takes the grid in bands, which stay in the cache, and each band from right to left.
inline fn each_tile(strips: Size, height: Size, visit: fn(Size, Size)) {
  for band in 0..height by tile_band_rows {
    for column in reverse 0..strips.ceil_div(lanes) {
      for top in band..min(band + tile_band_rows, height) by lanes { visit(column * lanes, top) }
    }
  }
}

// Turns each word into eight little-endian bytes in this order, or back again.
inline fn BitOrder.convert(self, words: Vector) -> Vector {
  claim every lane in 0..8, bit in 0..64 {
    bit_at(result[lane], bit)
      == bit_at(words[lane], if self is :low_first { bit } else { bit / 8 * 8 + 7 - bit % 8 })
  }

  if self is :low_first { return words }
  var bytes = [u8(0); vector_bytes]
  store_bytes(edit bytes, words)
  reverse_each(edit bytes)
  load_bytes(bytes)
}

inline fn reverse_each(edit bytes: [u8; vector_bytes]) {
  claim every i in 0..vector_bytes, bit in 0..8 {
    bit_at(bytes[i], bit) == bit_at((old bytes)[i], 7 - bit)
  }

  for i in 0..vector_bytes { bytes[i] = reversed(bytes[i]) }
}

inline fn reversed(byte: u8) -> u8 {
  claim every bit in 0..8 { bit_at(result, bit) == bit_at(byte, 7 - bit) }

  byte.reverse_bits()
}
