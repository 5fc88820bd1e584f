import ../operations { Op, WordOp }
import ./vectors {
  Vector, each_vector, each_vector_backward, lanes, load, prefetch_distance, store_masked,
  vector_of,
}
import ./words { Bit, bit_at, blend, straddle }

// The part of a copy that writes `size` consecutive words, from index `to` on. Their bits come from
// as many words at `left` and at `right`, and only those in `mask` are written.
pub data Stretch { left: Size, right: Size, shift: Bit, to: Size, size: Size, mask: u64 }

// Whether `after` is `before` with the stretch's words from `start` to `end` written.
pub spec fn Stretch.has_written(
  self,
  start: Int,
  end: Int,
  source: [u64],
  before: [u64],
  after: [u64],
  op: WordOp,
) -> Bool {
  after.size == before.size and every i in 0..after.size {
    after[i]
      == if start <= i - @to < min(end, @size) {
        combined(before[i], @source_word(source, i - @to), @mask, op)
      } else {
        before[i]
      }
  }
}

// Returns the bits of the source that lie over one of the stretch's words.
pub spec fn Stretch.source_word(self, source: [u64], at: Int) -> u64 {
  straddle(source.get(@left + at) else 0, source.get(@right + at) else 0, @shift)
}

// Returns what a copy makes of one word.
pub spec fn combined(before: u64, bits: u64, mask: u64, op: WordOp) -> u64 {
  opaque

  claim if mask == 0 { result == before }

  blend(before, op.apply(bits, before), mask)
}

pub proof fn combines_bits(before: u64, bits: u64, mask: u64, op: Op, bit: Bit) {
  spec was_set = bit_at(before, bit)
  claim bit_at(combined(before, bits, mask, WordOp.of(op)), bit)
    == if bit_at(mask, bit) { op.apply(bit_at(bits, bit), was_set) } else { was_set }
}

pub inline fn Stretch.combine(self, source: [u64], edit words: [u64], op: WordOp) {
  require @left <= @right, @right + @size + lanes - 1 <= source.size
  require @to + @size + lanes - 1 <= words.size
  claim @has_written(0, @size, source, old words, words, op)

  each_vector(@size, @mask, (at, masks) => {
    invariant at % lanes == 0 and @has_written(0, at, source, old words, words, op)

    combine_vector(edit words, @to + at, @bits(source, at), masks, op)
  })
}

// Like `combine`, with the source in the same words.
pub inline fn Stretch.combine_within(self, edit words: [u64], op: WordOp, is_backward: Bool) {
  spec is_safe =
    @reads_before_writing(@left, is_backward) and @reads_before_writing(@right, is_backward)
  require @left <= @right, max(@right, @to) + @size + lanes - 1 <= words.size
  claim if is_safe { @has_written(0, @size, old words, old words, words, op) }

  if is_backward {
    each_vector_backward(@size, @mask, (at, masks) => {
      invariant if is_safe {
        @has_written(at + lanes, @size, old words, old words, words, op)
      }

      @prefetch(words, at - prefetch_distance)
      combine_vector(edit words, @to + at, @bits(words, at), masks, op)
    })
  } else {
    each_vector(@size, @mask, (at, masks) => {
      invariant at % lanes == 0
      invariant if is_safe { @has_written(0, at, old words, old words, words, op) }

      @prefetch(words, at + prefetch_distance)
      combine_vector(edit words, @to + at, @bits(words, at), masks, op)
    })
  }
}

// Whether a pass in this direction reads each word from index `from` on before it writes that word.
pub spec fn Stretch.reads_before_writing(self, from: Int, is_backward: Bool) -> Bool {
  (from - @to).abs() >= @size or if is_backward { from <= @to } else { from >= @to }
}

inline fn Stretch.prefetch(self, source: [u64], at: Int) {
  source.prefetch(@left + at)
  source.prefetch(@right + at)
}

inline fn Stretch.bits(self, source: [u64], at: Int) -> Vector {
  claim every lane in 0..lanes { result[lane] == @source_word(source, at + lane) }

  (left, right) = (load(source, @left + at), load(source, @right + at))
  vector_of(lane => straddle(left[lane], right[lane], @shift))
}

pub inline fn combine_vector(edit words: [u64], at: Int, bits: Vector, masks: Vector, op: WordOp) {
  claim every i in 0..words.size {
    words[i]
      == if at <= i < at + lanes and masks[i - at] != 0 {
        combined((old words)[i], bits[i - at], masks[i - at], op)
      } else {
        (old words)[i]
      }
  }

  before = load(words, at)
  store_masked(edit words, at, vector_of(lane => op.apply(bits[lane], before[lane])), masks)
}
