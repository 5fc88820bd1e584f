// What the smears hold, and what a pattern picks from them. `value` is the bit that spreads, which
// is true when a shape grows and false when it shrinks.

part of smears

spec fn merged(a: u64, b: u64, value: Bool) -> u64 {
  claim every bit in 0..64 {
    (bit_at(result, bit) == value) == (bit_at(a, bit) == value or bit_at(b, bit) == value)
  }

  if value { a | b } else { a & b }
}

spec fn smeared_word(left: u64, middle: u64, right: u64, r: Int, value: Bool) -> u64 {
  if not (0 < r <= max_reach) { return middle }
  from_left = (left >> (word_bits - r)) | (middle <<% r)
  from_right = (middle >> r) | (right <<% (word_bits - r))
  merged(
    smeared_word(left, middle, right, r - 1, value),
    merged(from_left, from_right, value),
    value,
  )
}

// Returns a bit of three words that are side by side, counting from the start of the middle one.
spec fn bit_of_three(left: u64, middle: u64, right: u64, x: Int) -> Bool {
  if -64 <= x < 0 {
    bit_at(left, x + 64)
  } else if 0 <= x < 64 {
    bit_at(middle, x)
  } else {
    64 <= x < 128 and bit_at(right, x - 64)
  }
}

proof fn word_is_smeared(left: u64, middle: u64, right: u64, r: Reach, value: Bool, bit: Int) {
  require 0 <= bit < word_bits
  claim (bit_at(smeared_word(left, middle, right, r, value), bit) == value)
    == any x in bit - r..=bit + r { bit_of_three(left, middle, right, x) == value }

  if r > 0 { word_is_smeared(left, middle, right, r - 1, value, bit) }
}

pub spec fn Strip.word(self, y: Int, outside: u64) -> u64 {
  blend(outside, @words.get(y) else 0, @mask)
}

// Returns a bit of row y, counting from the start of the middle strip.
pub spec fn Neighborhood.bit(self, x: Int, y: Int) -> Bool {
  bit_of_three(@left.word(y, @outside), @middle.word(y, @outside), @right.word(y, @outside), x)
}

pub spec fn Neighborhood.smear(self, y: Int, r: Int, value: Bool) -> u64 {
  if not (0 <= y < @height) { return @outside }
  smeared_word(
    @left.word(y, @outside),
    @middle.word(y, @outside),
    @right.word(y, @outside),
    r,
    value,
  )
}

pub proof fn row_is_smeared(source: Neighborhood, y: Size, r: Int, value: Bool, bit: Int) {
  require y < source.height, 0 <= r <= max_reach, 0 <= bit < word_bits
  claim (bit_at(source.smear(y, r, value), bit) == value)
    == any x in bit - r..=bit + r { source.bit(x, y) == value }

  outside = source.outside
  word_is_smeared(
    source.left.word(y, outside),
    source.middle.word(y, outside),
    source.right.word(y, outside),
    r,
    value,
    bit,
  )
}

// Whether the words have the indexes start..end of each smear up to `reach`, where index 0 is row
// `top`.
spec fn Neighborhood.has_smears(
  self,
  words: [u64],
  reach: Int,
  top: Int,
  start: Int,
  end: Int,
  value: Bool,
) -> Bool {
  every i in 0..words.size {
    if i / pitch <= reach and start <= i % pitch < end {
      words[i] == @smear(top + i % pitch, i / pitch, value)
    }
  }
}

pub spec fn Smears.is_for(self, lines: [Line]) -> Bool {
  @starts.size == lines.size and every i in 0..lines.size {
    @starts[i] / pitch == lines[i].reach and @starts[i] % pitch == @above + lines[i].y
  }
}

// Merges what the pattern's first `count` lines pick for row y of the band.
spec fn Smears.picked(self, y: Int, count: Int, value: Bool) -> u64 {
  word = @words.get(y + (@starts.get(count - 1) else 0)) else 0
  if count <= 1 { word } else { merged(@picked(y, count - 1, value), word, value) }
}

spec fn Smears.is_picked(self, word: u64, y: Int, mask: u64, value: Bool) -> Bool {
  word == masked(@picked(y, @starts.size, value), mask)
}

// Whether a word is row y of the result.
pub spec fn Smears.is_result(self, word: u64, source: Neighborhood, y: Int, value: Bool) -> Bool {
  every bit in 0..word_bits {
    if bit_at(source.middle.mask, bit) {
      (bit_at(word, bit) == value) == @finds(source, @starts.size, y, bit, value)
    }
  }
}

spec fn Smears.finds(
  self,
  source: Neighborhood,
  count: Int,
  y: Int,
  bit: Int,
  value: Bool,
) -> Bool {
  0 <= bit < word_bits and any i in 0..min(count, @starts.size) {
    bit_at(source.smear(y + @starts[i] % pitch - @above, @starts[i] / pitch, value), bit) == value
  }
}

proof fn picks_add_up(
  smears: Smears,
  source: Neighborhood,
  top: Size,
  rows: Size,
  y: Size,
  count: Size,
  value: Bool,
) {
  require y < rows <= band_rows,
    0 < count <= smears.starts.size,
    smears.words.size >= (smears.reach + 1) * pitch
  require source.has_smears(
    smears.words,
    smears.reach,
    top - smears.above,
    0,
    smears.above + rows + smears.below,
    value,
  )
  claim every bit in 0..word_bits {
    (bit_at(smears.picked(y, count, value), bit) == value)
      == smears.finds(source, count, top + y, bit, value)
  }

  if count > 1 { picks_add_up(smears, source, top, rows, y, count - 1, value) }
}

pub proof fn result_has_lines(
  smears: Smears,
  lines: [Line],
  source: Neighborhood,
  word: u64,
  y: Int,
  bit: Int,
  value: Bool,
) {
  require smears.is_for(lines), smears.is_result(word, source, y, value)
  require 0 <= bit < word_bits, bit_at(source.middle.mask, bit)
  claim (bit_at(word, bit) == value) == any line in lines {
    bit_at(source.smear(y + line.y, line.reach, value), bit) == value
  }
}
