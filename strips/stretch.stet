import ../operations { Op, WordOp }
import ./vectors {
  Vector, each_vector, each_vector_backward, first_lanes, lanes, load, store, vector_of,
}
import ./words { Bit, blend, straddle }

// The part of a copy that writes `size` words in a row, from index `to` on. Their bits come from as
// many words at `left` and at `right`, and only those in `mask` are written.
pub data Stretch { left: Size, right: Size, shift: Bit, to: Size, size: Size, mask: u64 }

pub inline fn Stretch.combine(self, source: [u64], edit words: [u64], op: WordOp) {
  require @left <= @right, @right + @size + lanes - 1 <= source.size
  require @to + @size + lanes - 1 <= words.size

  each_vector(@size, @mask, (at, masks) => {
    store(edit words, @to + at, @combined(source, words, at, masks, op))
  })
}

// Like `combine`, with the source in the same words.
pub inline fn Stretch.combine_within(self, edit words: [u64], op: WordOp, is_backward: Bool) {
  require @left <= @right, max(@right, @to) + @size + lanes - 1 <= words.size

  if is_backward {
    each_vector_backward(@size, @mask, (at, masks) => {
      store(edit words, @to + at, @combined(words, words, at, masks, op))
    })
  } else {
    each_vector(@size, @mask, (at, masks) => {
      store(edit words, @to + at, @combined(words, words, at, masks, op))
    })
  }
}

inline fn Stretch.combined(
  self,
  source: [u64],
  words: [u64],
  at: Int,
  masks: Vector,
  op: WordOp,
) -> Vector {
  left = load(source, @left + at)
  right = load(source, @right + at)
  before = load(words, @to + at)
  vector_of(lane => {
    after = op.apply(straddle(left[lane], right[lane], @shift), before[lane])
    blend(before[lane], after, masks[lane])
  })
}

// Combines the first `size` words of `bits` into those from `at` on, where the mask is set.
pub inline fn combine_vectors<n>(
  edit words: [u64],
  at: Int,
  bits: [Vector; n],
  size: Size,
  mask: u64,
  op: Op,
) {
  require (n - 1) * lanes < size <= n * lanes, 0 <= at <= words.size - n * lanes

  word_op = WordOp.of(op)
  for i in 0..n {
    masks = if i < n - 1 { [mask; lanes] } else { first_lanes(size - i * lanes, mask) }
    before = load(words, at + i * lanes)
    store(
      edit words,
      at + i * lanes,
      vector_of(
        lane => blend(before[lane], word_op.apply(bits[i][lane], before[lane]), masks[lane])
      ),
    )
  }
}
