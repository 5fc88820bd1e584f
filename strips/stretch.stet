import ../operations { Op, WordOp }
import ./vectors {
  Vector, each_vector, each_vector_backward, first_lanes, lanes, load, prefetch_distance,
  store_masked, vector_of,
}
import ./words { Bit, straddle }

// The part of a copy that writes `size` consecutive words, from index `to` on. Their bits come from
// as many words at `left` and at `right`, and only those in `mask` are written.
pub data Stretch { left: Size, right: Size, shift: Bit, to: Size, size: Size, mask: u64 }

pub inline fn Stretch.combine(self, source: [u64], edit words: [u64], op: WordOp) {
  require @left <= @right, @right + @size + lanes - 1 <= source.size
  require @to + @size + lanes - 1 <= words.size

  each_vector(@size, @mask, (at, masks) => {
    combine_vector(edit words, @to + at, @bits(source, at), masks, op)
  })
}

// Like `combine`, with the source in the same words.
pub inline fn Stretch.combine_within(self, edit words: [u64], op: WordOp, is_backward: Bool) {
  require @left <= @right, max(@right, @to) + @size + lanes - 1 <= words.size

  if is_backward {
    each_vector_backward(@size, @mask, (at, masks) => {
      @prefetch(words, at - prefetch_distance)
      combine_vector(edit words, @to + at, @bits(words, at), masks, op)
    })
  } else {
    each_vector(@size, @mask, (at, masks) => {
      @prefetch(words, at + prefetch_distance)
      combine_vector(edit words, @to + at, @bits(words, at), masks, op)
    })
  }
}

inline fn Stretch.prefetch(self, source: [u64], at: Int) {
  source.prefetch(@left + at)
  source.prefetch(@right + at)
}

inline fn Stretch.bits(self, source: [u64], at: Int) -> Vector {
  (left, right) = (load(source, @left + at), load(source, @right + at))
  vector_of(lane => straddle(left[lane], right[lane], @shift))
}

// Combines the first `size` words of `bits` into those from `at` on, where the mask is set.
pub inline fn combine_vectors<n>(
  edit words: [u64],
  at: Int,
  bits: [Vector; n],
  size: Size,
  mask: u64,
  op: Op,
) {
  require (n - 1) * lanes < size <= n * lanes, 0 <= at <= words.size - n * lanes

  word_op = WordOp.of(op)
  for i in 0..n {
    masks = if i < n - 1 { [mask; lanes] } else { first_lanes(size - i * lanes, mask) }
    combine_vector(edit words, at + i * lanes, bits[i], masks, word_op)
  }
}

inline fn combine_vector(edit words: [u64], at: Int, bits: Vector, masks: Vector, op: WordOp) {
  before = load(words, at)
  store_masked(edit words, at, vector_of(lane => op.apply(bits[lane], before[lane])), masks)
}
