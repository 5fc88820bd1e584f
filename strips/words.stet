// Arithmetic on the 64-bit words that rows are packed into. Column x of a row is bit x % 64 of its
// word x / 64, so a word's lowest bit is its leftmost.

pub const word_bits = 64

// A bit's position in its word.
pub type Bit = Int where 0 <= it < word_bits

pub fn words_for(bits: Size) -> Size {
  claim bits <= result * word_bits < bits + word_bits

  (bits + word_bits - 1) / word_bits
}

pub fn bit_at(word: u64, bit: Bit) -> Bool { (word >> bit) & 1 == 1 }

pub fn with_bit(word: u64, bit: Bit, value: Bool) -> u64 {
  claim bit_at(result, bit) == value
  claim every other in 0..64 { other == bit or bit_at(result, other) == bit_at(word, other) }

  if value { word | (u64(1) << bit) } else { word & ~(u64(1) << bit) }
}

// Returns a word whose set bits are `bit` and those after it.
pub fn mask_from(bit: Bit) -> u64 {
  claim every other in 0..64 { bit_at(result, other) == (other >= bit) }

  u64.max_value() <<% bit
}

// Returns a word whose set bits are `bit` and those before it.
pub fn mask_through(bit: Bit) -> u64 {
  claim every other in 0..64 { bit_at(result, other) == (other <= bit) }

  u64.max_value() >> (word_bits - 1 - bit)
}

// Whether each of a word's set bits is set in the mask too.
pub spec fn is_within(word: u64, mask: u64) -> Bool {
  every bit in 0..64 { bit_at(mask, bit) or not bit_at(word, bit) }
}

pub inline fn masked(word: u64, mask: u64) -> u64 {
  claim every bit in 0..64 {
    bit_at(result, bit) == (bit_at(word, bit) and bit_at(mask, bit))
  }

  word & mask
}

// Counts a word's set bits that are under the mask.
pub inline fn ones(word: u64, mask: u64) -> Int {
  claim result == ones_below(masked(word, mask), word_bits)
  claim 0 <= result <= if mask == 0 { 0 } else { word_bits }

  proof count_ones_counts_each_bit(masked(word, mask), word_bits)
  masked(word, mask).count_ones()
}

// Counts the set bits before bit `end`, one at a time.
pub spec fn ones_below(word: u64, end: Int) -> Int {
  if 0 < end <= word_bits { ones_below(word, end - 1) + Int(bit_at(word, end - 1)) } else { 0 }
}

proof fn count_ones_counts_each_bit(word: u64, end: Int) {
  require 0 <= end <= word_bits
  claim word.count_ones()
    == ones_below(word, end) + if end < word_bits { (word >> end).count_ones() } else { 0 }

  if end > 0 {
    count_ones_counts_each_bit(word, end - 1)
    rest = word >> (end - 1)
    prove rest >> 1 == if end < word_bits { word >> end } else { 0 }
  }
}

// Returns the bits of `inside` where the mask is set, and those of `outside` elsewhere.
pub fn blend(outside: u64, inside: u64, mask: u64) -> u64 {
  claim every bit in 0..64 {
    bit_at(result, bit) == bit_at(if bit_at(mask, bit) { inside } else { outside }, bit)
  }

  claim if mask == u64.max_value() { result == inside }

  outside ^ ((outside ^ inside) & mask)
}

// Returns a word whose bits are all `value`.
pub fn repeated(value: Bool) -> u64 {
  claim every bit in 0..64 { bit_at(result, bit) == value }

  if value { u64.max_value() } else { 0 }
}

// Returns the 64 bits that start at bit `start` of `left`, and carry on into `right`.
pub inline fn straddle(left: u64, right: u64, start: Bit) -> u64 {
  claim every bit in 0..64 {
    bit_at(result, bit) == bit_at(if start + bit < 64 { left } else { right }, (start + bit) % 64)
  }

  // `right` moves in two steps, since one shift can't be by 64.
  (left >> start) | ((right <<% 1) <<% (word_bits - 1 - start))
}

pub inline fn without_first_bit(word: u64) -> u64 {
  claim word == 0 or result < word
  claim every bit in 0..64 {
    bit_at(result, bit) == (bit_at(word, bit) and bit != word.trailing_zeros())
  }

  word & (word -% 1)
}

// Also sets the bits that are next to a set bit.
pub inline fn thickened(word: u64) -> u64 {
  claim every bit in 0..64 { bit_at(result, bit) == is_near(word, bit) }

  word | (word <<% 1) | (word >> 1)
}

// Whether this bit is set, or one that's next to it.
pub spec fn is_near(word: u64, bit: Bit) -> Bool {
  bit_at(word, bit) or (bit > 0 and bit_at(word, bit - 1)) or (bit < 63 and bit_at(word, bit + 1))
}

// Returns the runs of a word's set bits that have a seed in them.
pub inline fn runs_with(word: u64, seeds: u64) -> u64 {
  claim (result == 0) == (word & seeds == 0)
  claim every bit in 0..64 {
    bit_at(result, bit) == (bit_at(word, bit) and (bit_at(seeds, bit) or is_near(result, bit)))
  }

  found = word & seeds
  if thickened(found) & word == found { return found }
  spread_left(word, spread_right(word, found))
}

// What's true of the seeds, and passes between set bits that are side by side, is true of their
// runs.
pub proof fn spreads_through_runs(word: u64, seeds: u64, holds: fn(Int) -> Bool) {
  require every bit in 0..64 {
    if bit_at(word, bit) and (bit_at(seeds, bit) or holds(bit - 1) or holds(bit + 1)) { holds(bit) }
  }

  claim every bit in 0..64 {
    if bit_at(runs_with(word, seeds), bit) { holds(bit) }
  }

  right = spread_right(word, word & seeds)
  both = spread_left(word, right)
  spreading_takes_single_steps(word, seeds)
  prove every bit in 0..64 {
    if bit_at(right, bit) { holds(bit) }
  }

  prove every bit in 0..64 {
    if bit_at(both, bit) { holds(bit) }
  }
}

proof fn spreading_takes_single_steps(word: u64, seeds: u64) {
  spec right = spread_right(word, word & seeds)
  spec both = spread_left(word, right)

  claim every bit in 0..64 {
    if bit_at(right, bit) {
      bit_at(word, bit) and (bit_at(seeds, bit) or (bit > 0 and bit_at(right, bit - 1)))
    }
  }

  claim every bit in 0..64 {
    if bit_at(both, bit) {
      bit_at(word, bit) and (bit_at(right, bit) or (bit < 63 and bit_at(both, bit + 1)))
    }
  }
}

// Spreads each seed to the end of its run, which is as far as adding it carries.
inline fn spread_right(word: u64, seeds: u64) -> u64 { seeds | (word & ~(word +% seeds)) }

// Spreads each seed to the start of its run, twice as far in each step.
inline fn spread_left(word: u64, seeds: u64) -> u64 {
  var reached = seeds, passable = word
  for step in 0..6 {
    reached |= passable & (reached >> (1 << step))
    passable &= passable >> (1 << step)
  }

  reached
}

// Returns the column of the first set bit of a word, given the word's index in its row.
pub fn first_column(index: Size, word: u64) -> Int { index * word_bits + word.trailing_zeros() }

// The same for the word's last set bit.
pub fn last_column(index: Size, word: u64) -> Int { index * word_bits + word.bit_width() - 1 }

pub proof fn rotation_moves_bit(word: u64, distance: Int, from: Bit, to: Bit) {
  require Int.min_value() <= distance <= Int.max_value()
  require (from + distance).floor_mod(word_bits) == to
  claim bit_at(word.rotate_left(distance), to) == bit_at(word, from)
  claim bit_at(word.rotate_right(distance), from) == bit_at(word, to)
}

pub proof fn shifts_move_bit(word: u64, distance: Bit, bit: Bit) {
  claim bit_at(word <<% distance, bit) == (bit >= distance and bit_at(word, bit - distance))
  claim bit_at(word >> distance, bit)
    == (bit + distance < word_bits and bit_at(word, bit + distance))
}

pub proof fn trailing_zeros_are_clear(word: u64) {
  spec zeros = word.trailing_zeros()
  claim if word == 0 { zeros == word_bits } else { zeros < word_bits and bit_at(word, zeros) }
  claim every bit in 0..64 { bit >= zeros or not bit_at(word, bit) }
}

pub proof fn leading_zeros_are_clear(word: u64) {
  claim word == 0 or bit_at(word, word.bit_width() - 1)
  claim every bit in 0..64 { bit < word.bit_width() or not bit_at(word, bit) }
}

pub proof fn same_bits_make_the_same_word(a: u64, b: u64) {
  require every bit in 0..64 { bit_at(a, bit) == bit_at(b, bit) }
  claim a == b
}
