// Reading and writing a grid by tiles, in which each vector is part of one row.

part of bitgrid

// A tile is eight strips by eight rows. Tiles are taken in bands, which stay in the cache, and each
// band a column of tiles at a time, from right to left.
const tile_width = lanes * word_bits
const tile_band_rows = 64

inline fn Grid.tile_columns(self) -> Size { @strips.ceil_div(lanes) }

spec fn vector_bit(row: Vector, x: Int) -> Bool {
  0 <= x < tile_width and bit_at(row[x / word_bits], x % word_bits)
}

// Returns a vector for each of a tile's rows. Past the grid's last strip or row, they hold
// anything.
inline fn Grid.tile(self, column: Size, top: Size) -> [Vector; lanes] {
  proved require top < @height, column < @tile_columns()
  claim never panics
  claim every x in 0..@strips * word_bits, y in top..min(top + lanes, @height) {
    x / tile_width != column or vector_bit(result[y - top], x % tile_width) == @is_set(x, y)
  }

  first = column * lanes
  var tile = [[u64(0); lanes]; lanes]
  for i in 0..lanes {
    tile[i] = load(@words, min(first + i, @strips - 1) * @height + top)
  }

  transpose_words(edit tile)
  tile
}

// Replaces a tile, given a vector for each of its rows.
inline fn Grid.set_tile(edit self, column: Size, top: Size, take tile: [Vector; lanes]) {
  proved require top < @height, column < @tile_columns()
  claim never panics
  claim every x in 0..@width, y in 0..@height {
    is_replaced = x / tile_width == column and top <= y < top + lanes
    @is_set(x, y)
      == if is_replaced {
        vector_bit((old tile)[y - top], x % tile_width)
      } else {
        (old self).is_set(x, y)
      }
  }

  first = column * lanes
  transpose_words(edit tile)
  for i in 0..lanes {
    invariant every x in 0..@width, y in 0..@height {
      is_replaced = first <= x / word_bits < first + i and top <= y < top + lanes
      @is_set(x, y)
        == if is_replaced {
          vector_bit((old tile)[y - top], x % tile_width)
        } else {
          (old self).is_set(x, y)
        }
    }

    if first + i < @strips { @set_rows(first + i, top, tile[i]) }
  }
}

// Replaces eight rows of a strip, leaving out whatever is beyond the grid's edge.
inline fn Grid.set_rows(edit self, strip: Size, top: Size, rows: Vector) {
  proved require strip < @strips, top < @height
  claim never panics
  claim every x in 0..@width, y in 0..@height {
    is_replaced = x / word_bits == strip and top <= y < top + lanes
    @is_set(x, y)
      == if is_replaced { bit_at(rows[y - top], x % word_bits) } else { (old self).is_set(x, y) }
  }

  masks = first_lanes(@height - top, @strip_mask(strip))
  store_masked(edit @words, strip * @height + top, rows, masks)
  prove every x in @width..@strips * word_bits, y in 0..@height {
    not stored_bit(@words, @height, x, y)
  }
}
