// Changing each word of a rectangle by itself, as a fill does.

import ../geometry { Interval }
import ./layout { has_strip, spare_words, stored_bit, stored_word }
import ./span { Group, Span }
import ./vectors { each_vector, lanes, load, store_masked, vector_of }
import ./words { bit_at, blend, word_bits }

// Gives each bit in these columns and rows the value that `change` gives it in its word.
pub inline fn update_rectangle(
  edit words: [u64],
  height: Size,
  columns: Interval,
  rows: Interval,
  change: pure fn(u64) -> u64,
) {
  require rows.end <= height, has_strip(words, height, (columns.end - 1) / word_bits)
  claim never panics
  claim every x: Size, y: Size {
    if y < height {
      before = stored_word(old words, height, x / word_bits, y)
      word = if columns.has(x) and rows.has(y) { change(before) } else { before }
      stored_bit(words, height, x, y) == bit_at(word, x % word_bits)
    }
  }

  span = Span.of(columns)
  count = span.group_count(rows.size() == height)
  for i in 0..count {
    invariant every strip: Size, y: Size {
      if y < height {
        before = stored_word(old words, height, strip, y)
        is_done = span.first <= strip < span.group_start(i, count) and rows.has(y)
        stored_word(words, height, strip, y)
          == if is_done { blend(before, change(before), span.mask(strip)) } else { before }
      }
    }

    update_group(edit words, height, span.group(i, count), rows, change)
  }
}

inline fn update_group(
  edit words: [u64],
  height: Size,
  group: Group,
  rows: Interval,
  change: pure fn(u64) -> u64,
) {
  require group.strips == 1 or (group.strips > 1 and rows.size() == height)
  require rows.end <= height, has_strip(words, height, group.first + group.strips - 1)
  claim never panics
  claim every strip: Size, y: Size {
    if y < height {
      before = stored_word(old words, height, strip, y)
      is_inside = 0 <= strip - group.first < group.strips and rows.has(y)
      stored_word(words, height, strip, y)
        == if is_inside { blend(before, change(before), group.mask) } else { before }
    }
  }

  start = group.first * height + rows.start
  size = group.strips * rows.size()
  update_words(edit words[start..start + size + spare_words], size, group.mask, change)
}

inline fn update_words(edit words: [u64], size: Size, mask: u64, change: pure fn(u64) -> u64) {
  require 0 < size <= words.size - spare_words
  claim every i, before in old words {
    words[i] == if i < size { blend(before, change(before), mask) } else { before }
  }

  each_vector(size, mask, (at, masks) => {
    invariant at % lanes == 0 and every i, before in old words {
      words[i] == if i < min(at, size) { blend(before, change(before), mask) } else { before }
    }

    before = load(words, at)
    store_masked(edit words, at, vector_of(lane => change(before[lane])), masks)
  })
}
