// Mirror images, on the words of a grid.

import ./layout { spare_words, stored_bit, stored_word, strips_are_apart }
import ./vectors { each_vector, lanes, load, store_masked, vector_of }
import ./words { Bit, bit_at, repeated, shifts_move_bit, straddle, word_bits, words_for }

// Swaps left and right. The rows are reversed whole, which brings their padding to the front, and
// then move left by as much.
pub inline fn mirror_rows(edit words: [u64], width: Size, height: Size) {
  require width > 0, height > 0, words.size == words_for(width) * height + spare_words
  claim never panics
  claim every x in 0..words_for(width) * word_bits, y in 0..height {
    stored_bit(words, height, x, y) == stored_bit(old words, height, width - 1 - x, y)
  }

  claim every i in words.size - spare_words..words.size { words[i] == (old words)[i] }

  strips = words_for(width)
  reverse_rows(edit words, strips, height)
  padding = strips * word_bits - width
  if padding > 0 { move_rows_left(edit words, strips, height, padding) }
}

inline fn reverse_rows(edit words: [u64], strips: Size, height: Size) {
  proved require height > 0, words.size == strips * height + spare_words
  claim never panics
  claim every x in 0..strips * word_bits, y in 0..height {
    stored_bit(words, height, x, y) == stored_bit(old words, height, strips * word_bits - 1 - x, y)
  }

  claim every i in strips * height..words.size { words[i] == (old words)[i] }

  for left in 0..strips.ceil_div(2) {
    invariant every strip in 0..strips, y in 0..height {
      stored_word(words, height, strip, y)
        == if left <= strip < strips - left {
          stored_word(old words, height, strip, y)
        } else {
          reversed(stored_word(old words, height, strips - 1 - strip, y))
        }
    }

    swap_strips(edit words, height, left, strips - 1 - left)
  }
}

// Swaps two strips, which may be the same one, and reverses the bits of each of their words.
inline fn swap_strips(edit words: [u64], height: Size, left: Size, right: Size) {
  proved require left <= right, height > 0, (right + 1) * height + spare_words <= words.size
  claim never panics
  claim every i in (right + 1) * height..words.size { words[i] == (old words)[i] }
  claim every strip: Size, y: Size {
    if y < height {
      stored_word(words, height, strip, y)
        == if strip == left or strip == right {
          reversed(stored_word(old words, height, left + right - strip, y))
        } else {
          stored_word(old words, height, strip, y)
        }
    }
  }

  (start, gap) = (left * height, (right - left) * height)
  swap_words(edit words[start..start + gap + height + spare_words], gap, height)
}

// The same, for the first `size` words and as many from index `gap` on.
inline fn swap_words(edit words: [u64], gap: Size, size: Size) {
  require size > 0, gap + size + spare_words <= words.size
  proved require gap == 0 or gap >= size
  claim has_swapped(old words, words, gap, size)

  each_vector(size, repeated(true), (y, masks) => {
    invariant y % lanes == 0 and has_swapped(old words, words, gap, min(y, size))

    (from_left, from_right) = (load(words, y), load(words, gap + y))
    store_masked(edit words, y, vector_of(lane => reversed(from_right[lane])), masks)
    store_masked(edit words, gap + y, vector_of(lane => reversed(from_left[lane])), masks)
  })
}

spec fn has_swapped(before: [u64], after: [u64], gap: Int, size: Int) -> Bool {
  every i, word in after {
    word
      == if i < size {
        reversed(before.get(i + gap) else 0)
      } else if gap <= i < gap + size {
        reversed(before.get(i - gap) else 0)
      } else {
        before.get(i) else 0
      }
  }
}

inline fn reversed(word: u64) -> u64 {
  claim every bit in 0..64 { bit_at(result, bit) == bit_at(word, 63 - bit) }

  word.reverse_bits()
}

inline fn move_rows_left(edit words: [u64], strips: Size, height: Size, distance: Bit) {
  spec width = strips * word_bits
  proved require strips > 0, height > 0, words.size == strips * height + spare_words
  claim never panics
  claim every i in strips * height..words.size { words[i] == (old words)[i] }
  claim every x in 0..width, y in 0..height {
    stored_bit(words, height, x, y)
      == (x + distance < width and stored_bit(old words, height, x + distance, y))
  } by {
    strip = x / word_bits
    strips_are_apart(strip, strips - 1, height)
    strips_are_apart((x + distance) / word_bits, strip, height)
    strips_are_apart((x + distance) / word_bits, strip + 1, height)
    shifts_move_bit(stored_word(old words, height, strip, y), distance, x % word_bits)
  }

  last = (strips - 1) * height
  if last > 0 { straddle_words(edit words, last, height, distance) }
  for edit word in words[last..last + height] { word >>= distance }
}

// Moves the bits of the first `size` words left, and fills each from the word `gap` after it.
inline fn straddle_words(edit words: [u64], size: Size, gap: Size, distance: Bit) {
  require size > 0, size + gap + spare_words <= words.size
  claim every i, before in old words {
    words[i] == if i < size { straddle(before, (old words)[i + gap], distance) } else { before }
  }

  each_vector(size, repeated(true), (at, masks) => {
    invariant at % lanes == 0 and every i, before in old words {
      words[i]
        == if i < min(at, size) { straddle(before, (old words)[i + gap], distance) } else { before }
    }

    (left, right) = (load(words, at), load(words, at + gap))
    moved = vector_of(lane => straddle(left[lane], right[lane], distance))
    store_masked(edit words, at, moved, masks)
  })
}

// Swaps top and bottom.
pub inline fn mirror_columns(edit words: [u64], strips: Size, height: Size) {
  require strips * height <= words.size
  claim never panics
  claim has_reversed(old words, words, strips, height)

  for strip in 0..strips {
    invariant has_reversed(old words, words, strip, height)

    words.chunk(strip, height).reverse()
  }
}

// Whether this many strips are upside down, and the words after them are as they were.
pub spec fn has_reversed(before: [u64], after: [u64], strips: Size, height: Size) -> Bool {
  is_rest_kept = every i in strips * height..after.size { before.get(i) == after[i] }
  is_rest_kept and every strip in 0..strips, y in 0..height {
    stored_word(after, height, strip, y) == stored_word(before, height, strip, height - 1 - y)
  }
}
