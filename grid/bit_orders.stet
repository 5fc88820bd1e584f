// Moving a vector of a row's bits to or from bytes, in either order.

part of bitgrid

// Which bit of a byte is its leftmost. PBM files have the high bit first, and XBM files the low.
pub type BitOrder = high_first | low_first

// Whether column x is set in the row whose bytes begin at `start`.
spec fn BitOrder.is_set(self, bytes: [u8], start: Int, x: Size) -> Bool {
  bit_at(bytes.get(start + x / 8) else 0, if self is :low_first { x % 8 } else { 7 - x % 8 })
}

// Reads the vector that starts at a byte. `tail` begins with the last vector's worth of bytes.
inline fn BitOrder.load(self, bytes: [u8], tail: [u8], at: Size) -> Vector {
  proved require at < bytes.size, tail.size == 2 * vector_bytes
  proved require bytes.last_items(vector_bytes).is_prefix_of(tail)
  claim never panics
  claim every x in 0..tile_width {
    at + x / 8 >= bytes.size or vector_bit(result, x) == @is_set(bytes, at, x)
  }

  tail_start = max(bytes.size - vector_bytes, 0)
  @convert(load_bytes(if at < tail_start { bytes[at..] } else { tail[at - tail_start..] }))
}

// Writes a tile's part of row y. A row's last vector runs on into the rows below, which have to be
// written after it.
inline fn BitOrder.store_row(
  self,
  edit bytes: [u8],
  row_size: Size,
  column: Size,
  y: Size,
  bits: Vector,
) {
  proved require column * vector_bytes < row_size, (y + 1) * row_size + vector_bytes <= bytes.size
  claim never panics
  claim every x in 0..8 * row_size {
    x / tile_width != column or @is_set(bytes, y * row_size, x) == vector_bit(bits, x % tile_width)
  }

  claim every x in 0..8 * row_size, row: Size {
    if row < y or x / tile_width > column {
      @is_set(bytes, row * row_size, x) == @is_set(old bytes, row * row_size, x)
    }
  }

  @store(edit bytes, y * row_size + column * vector_bytes, bits)
}

inline fn BitOrder.store(self, edit bytes: [u8], at: Size, bits: Vector) {
  require at + vector_bytes <= bytes.size
  claim every x in 0..tile_width { @is_set(bytes, at, x) == vector_bit(bits, x) }
  claim every i in 0..bytes.size { at <= i < at + vector_bytes or bytes[i] == (old bytes)[i] }

  converted = @convert(bits)
  store_bytes(edit bytes[at..], converted)
  prove every x in 0..tile_width { @is_set(bytes, at, x) == vector_bit(bits, x) } by {
    bit = x % word_bits / 8 * 8 + if self is :low_first { x % 8 } else { 7 - x % 8 }
    prove vector_bit(bits, x) == bit_at(converted[x / word_bits], bit)
  }
}

// Turns each word into eight little-endian bytes in this order, or back again.
inline fn BitOrder.convert(self, words: Vector) -> Vector {
  claim every lane in 0..8, bit in 0..64 {
    bit_at(result[lane], bit)
      == bit_at(words[lane], if self is :low_first { bit } else { bit / 8 * 8 + 7 - bit % 8 })
  }

  if self is :low_first { return words }
  var bytes = [u8(0); vector_bytes]
  store_bytes(edit bytes, words)
  reverse_each(edit bytes)
  load_bytes(bytes)
}

inline fn reverse_each(edit bytes: [u8; vector_bytes]) {
  claim every i in 0..vector_bytes, bit in 0..8 {
    bit_at(bytes[i], bit) == bit_at((old bytes)[i], 7 - bit)
  }

  for i in 0..vector_bytes { bytes[i] = reversed(bytes[i]) }
}

inline fn reversed(byte: u8) -> u8 {
  claim every bit in 0..8 { bit_at(result, bit) == bit_at(byte, 7 - bit) }

  byte.reverse_bits()
}
