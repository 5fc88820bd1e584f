// How a clipped copy is cut into stretches, and the order in which they're written.

part proofs/plan

import ../geometry { Transfer }
import ../operations { Op, WordOp }
import ./alignment { Alignment }
import ./layout { has_strip, spare_words, stored_bit, stored_word, strips_are_apart }
import ./span { Group }
import ./stretch { Stretch, combined, combines_bits }
import ./words { bit_at, straddle, word_bits }

// There's a stretch for each of the span's `count` groups.
pub type Plan {
  pub readonly columns: Transfer,
  pub readonly rows: Transfer,
  pub readonly source_height: Size,
  pub readonly height: Size,
  alignment: Alignment,
  count: Size,
}
  claim @rows.from + @rows.to.size() <= @source_height and @rows.to.end <= @height
  claim @alignment.is_for(@columns)
  claim @count == @alignment.span.group_count(@rows.to.size() == max(@source_height, @height))

pub inline fn Plan.new(
  columns: Transfer,
  rows: Transfer,
  source_height: Size,
  height: Size,
) -> Plan {
  require rows.from + rows.to.size() <= source_height, rows.to.end <= height

  alignment = Alignment.of(columns)
  count = alignment.span.group_count(rows.to.size() == max(source_height, height))
  Plan { columns, rows, source_height, height, alignment, count }
}

// Whether the source and the destination have every strip that the copy reaches.
pub fn Plan.fits(self, source: [u64], words: [u64]) -> Bool {
  has_strip(source, @source_height, (@columns.from + @columns.to.size() - 1) / word_bits)
    and has_strip(words, @height, (@columns.to.end - 1) / word_bits)
}

// Whether `after` is `before` with the copy made, and with every other bit as it was.
pub spec fn Plan.has_copied(self, source: [u64], before: [u64], after: [u64], op: Op) -> Bool {
  every x: Size, y: Size {
    if y < @height {
      was_set = stored_bit(before, @height, x, y)
      stored_bit(after, @height, x, y)
        == if @columns.to.has(x) and @rows.to.has(y) {
          op.apply(
            stored_bit(source, @source_height, @columns.source_of(x), @rows.source_of(y)),
            was_set,
          )
        } else {
          was_set
        }
    }
  }
}

pub inline fn Plan.combine(self, source: [u64], edit words: [u64], op: Op) {
  require @fits(source, words)
  claim never panics
  claim @has_copied(source, old words, words, op)

  word_op = WordOp.of(op)
  for step in 0..@count {
    invariant @has_written(step, source, old words, words, word_op)

    spec before = words
    stretch = @stretch(step)
    proof stretch_fits(self, step, @group(step), stretch, source, words)
    stretch.combine(source, edit words, word_op)
    proof step_writes_its_strips(
      self,
      step,
      stretch,
      source,
      old words,
      source,
      before,
      words,
      word_op,
    )
  }

  proof words_make_the_copy(self, source, old words, words, op)
}

// Like `combine`, with the source in the same words.
pub inline fn Plan.combine_within(self, edit words: [u64], op: Op) {
  require @source_height == @height, @fits(words, words)
  claim never panics
  claim @has_copied(old words, old words, words, op)

  word_op = WordOp.of(op)
  is_backward = @is_backward()
  for step in 0..@count {
    invariant @has_written(step, old words, old words, words, word_op)

    spec before = words
    stretch = @stretch(step)
    proof stretch_fits(self, step, @group(step), stretch, words, words)
    proof step_reads_the_snapshot(self, step, stretch, old words, words, word_op)
    stretch.combine_within(edit words, word_op, is_backward)
    proof step_writes_its_strips(
      self,
      step,
      stretch,
      old words,
      old words,
      before,
      before,
      words,
      word_op,
    )
  }

  proof words_make_the_copy(self, old words, old words, words, op)
}

// A stretch starts at the end that it moves toward, so that each word is read before it's written.
inline fn Plan.is_backward(self) -> Bool {
  (@rows.to.start, @columns.to.start) > (@rows.from, @columns.from)
}

// For the same reason, a copy that moves bits to the right starts from the right.
inline fn Plan.group(self, step: Size) -> Group {
  require step < @count
  claim never panics
  claim @is_group(step, result)

  @alignment.span.group(if @alignment.offset < 0 { @count - 1 - step } else { step }, @count)
}

inline fn Plan.stretch(self, step: Size) -> Stretch {
  require step < @count
  claim @is_stretch(@group(step), result)

  group = @group(step)
  (left, right) = @alignment.sources(group.first)
  Stretch {
    left: left * @source_height + @rows.from,
    right: right * @source_height + @rows.from,
    shift: @alignment.shift,
    to: group.first * @height + @rows.to.start,
    size: group.strips * @rows.to.size(),
    mask: group.mask,
  }
}
