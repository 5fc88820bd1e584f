// Grids as bytes, for displays and image files. Rows go from top to bottom, and each takes a whole
// number of bytes.

part of bitgrid

// Which bit of a byte is its leftmost. PBM files have the high bit first, and XBM files the low.
pub type BitOrder = high_first | low_first

// Whether column x is set in the row whose bytes begin at `start`.
spec fn BitOrder.is_set(self, bytes: [u8], start: Int, x: Size) -> Bool {
  bit_at(bytes.get(start + x / 8) else 0, if self is :low_first { x % 8 } else { 7 - x % 8 })
}

// The number of bytes doesn't match the grid's size.
pub data WrongSize { expected: i128, found: Size }

WrongSize is Shown {
  fn text(self) -> Text { "the grid takes {@expected} bytes, but there are {@found}" }
}

// The spare bits at the end of each row are ignored.
pub fn Grid.from_bytes(
  width: Size,
  height: Size,
  bytes: [u8],
  order: BitOrder = :high_first,
) -> Grid fails WrongSize {
  claim never panics
  claim succeeds == (bytes.size == (width + 7) / 8 * height)
  claim if succeeds { result.width == width and result.height == height }
  claim if succeeds {
    every x in 0..width, y in 0..height {
      result.is_set(x, y) == order.is_set(bytes, y * ((width + 7) / 8), x)
    }
  }

  row_size = width.ceil_div(8)
  expected = i128(row_size) * height
  if bytes.size != expected { fail WrongSize { expected, found: bytes.size } }

  var grid = Grid.new(width, height)
  if not bytes.is_empty() { grid.read_rows(bytes, row_size, order) }
  grid
}

simd fn Grid.read_rows(edit self, bytes: [u8], row_size: Size, order: BitOrder) {
  require row_size == @width.ceil_div(8), bytes.size == row_size * @height
  claim never panics
  claim every x in 0..@width, y in 0..@height {
    @is_set(x, y) == order.is_set(bytes, y * row_size, x)
  }

  // A vector that would run past the last byte is read from this copy of the end.
  tail_start = max(bytes.size - vector_bytes, 0)
  var tail = [u8(0); 2 * vector_bytes]
  tail[..bytes.size - tail_start].copy_from(bytes[tail_start..])

  for band in 0..@height by tile_band_rows {
    invariant @agrees_before(bytes, @width, order, band, @tile_columns(), band)

    for column in reverse 0..@tile_columns() {
      invariant @agrees_before(bytes, @width, order, band, column - 1, band)

      for top in band..min(band + tile_band_rows, @height) by lanes {
        invariant @agrees_before(bytes, @width, order, band, column, top)

        var tile = [[u64(0); lanes]; lanes]
        for i in 0..lanes {
          invariant every row in 0..i, x in 0..tile_width {
            if @bounds().has(column * tile_width + x, top + row) {
              vector_bit(tile[row], x)
                == order.is_set(bytes, (top + row) * row_size, column * tile_width + x)
            }
          }

          at = min(top + i, @height - 1) * row_size + column * vector_bytes
          tile[i] = order.load(bytes, tail, at)
        }

        @set_tile(column, top, tile)
      }
    }
  }
}

// Reads the vector that starts at a byte. `tail` begins with the last vector's worth of bytes.
inline fn BitOrder.load(self, bytes: [u8], tail: [u8], at: Size) -> Vector {
  proved require at < bytes.size, tail.size == 2 * vector_bytes
  proved require bytes.last_items(vector_bytes).is_prefix_of(tail)
  claim never panics
  claim every x in 0..tile_width {
    at + x / 8 >= bytes.size or vector_bit(result, x) == @is_set(bytes, at, x)
  }

  tail_start = max(bytes.size - vector_bytes, 0)
  @convert(load_bytes(if at < tail_start { bytes[at..] } else { tail[at - tail_start..] }))
}

// Replaces a tile, given a vector for each of its rows.
inline fn Grid.set_tile(edit self, column: Size, top: Size, take tile: [Vector; lanes]) {
  proved require top < @height, column < @tile_columns()
  claim never panics
  claim every x in 0..@width, y in 0..@height {
    is_replaced = x / tile_width == column and top <= y < top + lanes
    @is_set(x, y)
      == if is_replaced {
        vector_bit((old tile)[y - top], x % tile_width)
      } else {
        (old self).is_set(x, y)
      }
  }

  first = column * lanes
  transpose_words(edit tile)
  for i in 0..lanes {
    invariant every x in 0..@width, y in 0..@height {
      is_replaced = first <= x / word_bits < first + i and top <= y < top + lanes
      @is_set(x, y)
        == if is_replaced {
          vector_bit((old tile)[y - top], x % tile_width)
        } else {
          (old self).is_set(x, y)
        }
    }

    if first + i < @strips { @set_rows(first + i, top, tile[i]) }
  }
}

// A tile is eight strips by eight rows. Tiles are taken in bands, which stay in the cache, and each
// band a column of tiles at a time, from right to left.
const tile_width = lanes * word_bits
const tile_band_rows = 64

inline fn Grid.tile_columns(self) -> Size { @strips.ceil_div(lanes) }

spec fn vector_bit(row: Vector, x: Int) -> Bool {
  0 <= x < tile_width and bit_at(row[x / word_bits], x % word_bits)
}

// Whether the grid and the bytes agree, in the first `width` columns of the tiles before this one.
spec fn Grid.agrees_before(
  self,
  bytes: [u8],
  width: Int,
  order: BitOrder,
  band: Int,
  column: Int,
  top: Int,
) -> Bool {
  every x in 0..width, y in 0..@height {
    end = if x / tile_width > column {
      band + tile_band_rows
    } else if x / tile_width == column {
      top
    } else {
      band
    }

    y >= end or @is_set(x, y) == order.is_set(bytes, y * ((width + 7) / 8), x)
  }
}

// Replaces eight rows of a strip, leaving out whatever is beyond the grid's edge.
inline fn Grid.set_rows(edit self, strip: Size, top: Size, rows: Vector) {
  proved require strip < @strips, top < @height
  claim never panics
  claim every x in 0..@width, y in 0..@height {
    is_replaced = x / word_bits == strip and top <= y < top + lanes
    @is_set(x, y)
      == if is_replaced { bit_at(rows[y - top], x % word_bits) } else { (old self).is_set(x, y) }
  } by {
    strips_are_apart(x / word_bits, strip, @height)
  }

  masks = first_lanes(@height - top, @strip_mask(strip))
  store_masked(edit @words, strip * @height + top, rows, masks)
  prove every x in @width..@strips * word_bits, y in 0..@height {
    not stored_bit(@words, @height, x, y)
  }
}

// The spare bits at the end of each row are clear.
pub simd fn Grid.to_bytes(self, order: BitOrder = :high_first) -> List<u8> {
  spec size = (@width + 7) / 8

  claim never panics
  claim result.size == size * @height
  claim every x in 0..8 * size, y in 0..@height {
    order.is_set(result, y * size, x) == @is_set(x, y)
  }

  if @has_no_bits() { return [] }
  row_size = @width.ceil_div(8)
  var bytes = List.filled(row_size * @height + vector_bytes, u8(0))
  for band in 0..@height by tile_band_rows {
    invariant @agrees_before(bytes, 8 * row_size, order, band, @tile_columns(), band)

    for column in reverse 0..@tile_columns() {
      invariant @agrees_before(bytes, 8 * row_size, order, band, column - 1, band)

      for top in band..min(band + tile_band_rows, @height) by lanes {
        invariant @agrees_before(bytes, 8 * row_size, order, band, column, top)

        tile = @tile(column, top)
        for i in 0..lanes {
          invariant @agrees_before(bytes, 8 * row_size, order, band, column, top + i)

          if top + i < @height {
            order.store_row(edit bytes, row_size, column, top + i, tile[i])
          }
        }
      }
    }
  }

  bytes.truncate(row_size * @height)
  bytes
}

// Returns a vector for each of a tile's rows. Past the grid's last strip or row, they hold
// anything.
inline fn Grid.tile(self, column: Size, top: Size) -> [Vector; lanes] {
  proved require top < @height, column < @tile_columns()
  claim never panics
  claim every x in 0..@strips * word_bits, y in top..min(top + lanes, @height) {
    x / tile_width != column or vector_bit(result[y - top], x % tile_width) == @is_set(x, y)
  } by {
    word_has_its_columns(self, x / word_bits, y)
  }

  first = column * lanes
  var tile = [[u64(0); lanes]; lanes]
  for i in 0..lanes {
    invariant every strip in first..min(first + i, @strips), row in 0..lanes {
      tile[strip - first][row] == stored_word(@words, @height, strip, top + row)
    }

    tile[i] = load(@words, min(first + i, @strips - 1) * @height + top)
  }

  transpose_words(edit tile)
  tile
}

// Writes a tile's part of row y. A row's last vector runs on into the rows below, which have to be
// written after it.
inline fn BitOrder.store_row(
  self,
  edit bytes: [u8],
  row_size: Size,
  column: Size,
  y: Size,
  bits: Vector,
) {
  proved require column * vector_bytes < row_size, (y + 1) * row_size + vector_bytes <= bytes.size
  claim never panics
  claim every x in 0..8 * row_size {
    x / tile_width != column or @is_set(bytes, y * row_size, x) == vector_bit(bits, x % tile_width)
  }

  claim every x in 0..8 * row_size, row: Size {
    if row < y or x / tile_width > column {
      @is_set(bytes, row * row_size, x) == @is_set(old bytes, row * row_size, x)
    }
  } by {
    strips_are_apart(row, y, row_size)
  }

  @store(edit bytes, y * row_size + column * vector_bytes, bits)
}

inline fn BitOrder.store(self, edit bytes: [u8], at: Size, bits: Vector) {
  require at + vector_bytes <= bytes.size
  claim every x in 0..tile_width { @is_set(bytes, at, x) == vector_bit(bits, x) }
  claim every i in 0..bytes.size { at <= i < at + vector_bytes or bytes[i] == (old bytes)[i] }

  converted = @convert(bits)
  store_bytes(edit bytes[at..], converted)
  prove every x in 0..tile_width { @is_set(bytes, at, x) == vector_bit(bits, x) } by {
    bit = x % word_bits / 8 * 8 + if self is :low_first { x % 8 } else { 7 - x % 8 }
    prove vector_bit(bits, x) == bit_at(converted[x / word_bits], bit)
    prove @is_set(bytes, at, x) == bit_at(converted[x / word_bits], bit)
  }
}

// Turns each word into eight little-endian bytes in this order, or back again.
inline fn BitOrder.convert(self, words: Vector) -> Vector {
  claim every lane in 0..8, bit in 0..64 {
    bit_at(result[lane], bit)
      == bit_at(words[lane], if self is :low_first { bit } else { bit / 8 * 8 + 7 - bit % 8 })
  }

  if self is :low_first { return words }
  var bytes = [u8(0); vector_bytes]
  store_bytes(edit bytes, words)
  reverse_each(edit bytes)
  load_bytes(bytes)
}

inline fn reverse_each(edit bytes: [u8; vector_bytes]) {
  claim every i in 0..vector_bytes, bit in 0..8 {
    bit_at(bytes[i], bit) == bit_at((old bytes)[i], 7 - bit)
  }

  for i in 0..vector_bytes { bytes[i] = reversed(bytes[i]) }
}

inline fn reversed(byte: u8) -> u8 {
  claim every bit in 0..8 { bit_at(result, bit) == bit_at(byte, 7 - bit) }

  byte.reverse_bits()
}
