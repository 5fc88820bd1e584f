// Where a grid's bits are in its words, for claims about code that only has the words.

import ../limits { max_words }
import ./vectors { lanes }
import ./words { bit_at, word_bits, words_for }

// These follow a grid's last strip, so that a vector can start at any of its words.
pub const spare_words = lanes - 1

// Whether the words have this strip, and spare ones after it.
pub fn has_strip(words: [u64], height: Size, strip: Int) -> Bool {
  (i128(strip) + 1) * height + spare_words <= words.size
}

// Returns the word for row y of a strip. Past the last strip, that's a spare word or else 0.
pub spec fn stored_word(words: [u64], height: Int, strip: Int, y: Int) -> u64 {
  words.get(strip * height + y) else 0
}

// Whether the bit at (x, y) is set. Unlike `Grid.is_set`, this reads the padding too.
pub spec fn stored_bit(words: [u64], height: Int, x: Int, y: Int) -> Bool {
  x >= 0 and bit_at(stored_word(words, height, x / word_bits, y), x % word_bits)
}

// Whether these are the words of a grid of this size, with its padding and its spare words clear.
pub spec fn is_padded(words: [u64], width: Size, height: Size) -> Bool {
  strips = words_for(width)
  words.size == strips * height + spare_words
    and (every x in width..strips * word_bits, y in 0..height {
      not stored_bit(words, height, x, y)
    })
    and (every i in strips * height..words.size { words[i] == 0 })
}

// A change that leaves alone every bit past a grid's last column keeps it padded.
pub proof fn padding_stays_clear(before: [u64], after: [u64], width: Size, height: Size) {
  require is_padded(before, width, height), height > 0, after.size == before.size <= max_words
  require every x: Size, y: Size {
    if x >= width and y < height {
      stored_bit(after, height, x, y) == stored_bit(before, height, x, y)
    }
  }

  claim is_padded(after, width, height)

  // The spare words are where more strips would be.
  prove every i in words_for(width) * height..after.size { after[i] == 0 } by {
    strip = i / height
    if after[i] != 0 {
      x = strip * word_bits + after[i].trailing_zeros()
      strips_are_apart(x / word_bits, strip, height)
    }
  }
}

// Each strip ends before any later one starts.
pub proof fn strips_are_apart(a: Int, b: Int, height: Int) {
  require height >= 0
  claim if a < b { a * height + height <= b * height }
  claim if a > b { b * height + height <= a * height }
  claim if a == b { a * height == b * height }
}
