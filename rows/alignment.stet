import ../geometry { Transfer }
import ../operations { WordOp }
import ./span { Span }
import ./words { Bit, bit_at, blend, first_column, straddle, word_bits }

// How the words of a source row line up with a span of a destination row. It's the same for every
// row of a rectangle, so it's worked out once.
//
// Word i of the destination lies over words i + offset and i + offset + 1 of the source, starting
// at bit `shift` of the former. At either end of the span, one of those may be outside the source's
// row. None of its bits would get past the span's mask, so the nearest word is read in its place.
pub type Alignment { span: Span, offset: Int, shift: Bit, source_last: Size }

pub fn Alignment.of(columns: Transfer) -> Alignment {
  distance = columns.from - columns.to.start
  Alignment {
    span: Span.of(columns.to),
    offset: distance.floor_div(word_bits),
    shift: distance.floor_mod(word_bits),
    source_last: (columns.to.end - 1 + distance) / word_bits,
  }
}

// Returns the source's bits for the span's first or last word.
inline fn Alignment.edge_word(self, source: [u64], word: Size) -> u64 {
  left = word + @offset
  straddle(source[max(left, 0)], source[min(left + 1, @source_last)], @shift)
}

// Returns the source's words for all that's between the span's first and last.
inline fn Alignment.inner_words(self, source: [u64]) -> [u64] {
  source[@span.first + 1 + @offset..@span.last + 1 + @offset]
}

// Returns the first column of the span in which both rows have a set bit.
pub inline fn Alignment.first_common(self, source: [u64], row: [u64]) -> Int? {
  Span { first, last, first_mask, last_mask } = @span
  in_first = @edge_word(source, first) & row[first] & first_mask
  if in_first != 0 { return first_column(first, in_first) }
  if first == last { return none }

  inner = @inner_words(source)
  if has_common(inner, row[first + 1..last], @shift) {
    for i, word in row[first + 1..last] {
      common = straddle(inner[i], inner[i + 1], @shift) & word
      if common != 0 { return first_column(first + 1 + i, common) }
    }
  }

  in_last = @edge_word(source, last) & row[last] & last_mask
  if in_last != 0 { first_column(last, in_last) } else { none }
}

// Most rows have no contact, and this rules one out faster than a search, since a loop with no
// early exit is vectorized.
inline fn has_common(source: [u64], words: [u64], shift: Bit) -> Bool {
  require source.size == words.size + 1

  var common = u64(0)
  for i, word in words { common |= straddle(source[i], source[i + 1], shift) & word }
  common != 0
}

// Combines a source row into the span of a destination row.
pub inline fn Alignment.combine(self, source: [u64], edit row: [u64], op: WordOp) {
  claim @kept_outside(old row, row, 0)

  Span { first, last, first_mask, last_mask } = @span
  row[first] = blend(row[first], op.apply(@edge_word(source, first), row[first]), first_mask)
  if first == last { return }
  combine_words(@inner_words(source), edit row[first + 1..last], @shift, op)
  row[last] = blend(row[last], op.apply(@edge_word(source, last), row[last]), last_mask)
}

inline fn combine_words(source: [u64], edit words: [u64], shift: Bit, op: WordOp) {
  require source.size == words.size + 1

  for i, edit word in words {
    word = op.apply(straddle(source[i], source[i + 1], shift), word)
  }
}

// Like `combine`, for two rows of the same words, which start at `from` and `to`. They may be the
// same row, so no word is written until all that's needed from it has been read.
pub inline fn Alignment.combine_within(self, edit words: [u64], from: Size, to: Size, op: WordOp) {
  claim @kept_outside(old words, words, to)

  first = to + @span.first
  last = to + @span.last
  first_bits = @edge_word(words[from..], @span.first)
  if first < last {
    last_bits = @edge_word(words[from..], @span.last)
    inner_from = from + @span.first + 1 + @offset
    combine_words_within(edit words, inner_from, first + 1, last - first - 1, @shift, op)
    words[last] = blend(words[last], op.apply(last_bits, words[last]), @span.last_mask)
  }

  words[first] = blend(words[first], op.apply(first_bits, words[first]), @span.first_mask)
}

// The words that fit in a vector.
const lanes = 4

// Goes forward if the source is ahead of the destination, and backward if it's behind, so that the
// words already written are never among those still to be read.
inline fn combine_words_within(
  edit words: [u64],
  from: Size,
  to: Size,
  count: Size,
  shift: Bit,
  op: WordOp,
) {
  claim same_outside(old words, words, to, count)

  in_vectors = count - count % lanes
  if from >= to {
    for block in 0..count / lanes {
      combine_block<lanes>(edit words, from + block * lanes, to + block * lanes, shift, op)
    }

    for i in in_vectors..count { combine_block<1>(edit words, from + i, to + i, shift, op) }
  } else {
    for i in reverse in_vectors..count { combine_block<1>(edit words, from + i, to + i, shift, op) }

    for block in reverse 0..count / lanes {
      combine_block<lanes>(edit words, from + block * lanes, to + block * lanes, shift, op)
    }
  }
}

// Reads the source of all n words before it writes any of them.
inline fn combine_block<n>(edit words: [u64], from: Size, to: Size, shift: Bit, op: WordOp) {
  require from + n < words.size, to + n <= words.size
  claim same_outside(old words, words, to, n)

  var block = [u64(0); n]
  for k in 0..n {
    block[k] = straddle(words[from + k], words[from + k + 1], shift)
  }

  for k in 0..n { block[k] = op.apply(block[k], words[to + k]) }
  for k in 0..n { words[to + k] = block[k] }
}

// Whether two versions of some words differ only in the span of the row that starts at `row`.
spec fn Alignment.kept_outside(self, before: [u64], after: [u64], row: Int) -> Bool {
  after.size == before.size and every i in 0..after.size {
    if row + @span.first <= i <= row + @span.last {
      every bit in 0..64 {
        @span.covers((i - row) * word_bits + bit) or bit_at(after[i], bit) == bit_at(before[i], bit)
      }
    } else {
      after[i] == before[i]
    }
  }
}

// Whether they differ only in `count` words, from `start` on.
spec fn same_outside(before: [u64], after: [u64], start: Int, count: Int) -> Bool {
  after.size == before.size
    and every i in 0..after.size { start <= i < start + count or after[i] == before[i] }
}
