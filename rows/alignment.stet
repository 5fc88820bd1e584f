import ../geometry { Transfer }
import ../operations { WordOp }
import ./span { Span }
import ./words { Bit, blend, straddle, word_bits }

// How the words of a source row line up with a span of a destination row. It's the same for every
// row of a rectangle, so it's worked out once.
//
// Word i of the destination lies over words i + offset and i + offset + 1 of the source, starting
// at bit `shift` of the former. At either end of the span, one of those may be outside the source's
// row. None of its bits would get past the span's mask, so the nearest word is read in its place.
pub type Alignment { span: Span, offset: Int, shift: Bit, source_last: Size }

pub fn Alignment.of(columns: Transfer) -> Alignment {
  distance = columns.from - columns.to.start
  Alignment {
    span: Span.of(columns.to),
    offset: distance.floor_div(word_bits),
    shift: distance.floor_mod(word_bits),
    source_last: (columns.to.end - 1 + distance) / word_bits,
  }
}

// Returns the source's bits for the span's first or last word.
inline fn Alignment.edge_word(self, source: [u64], word: Size) -> u64 {
  left = word + @offset
  straddle(source[max(left, 0)], source[min(left + 1, @source_last)], @shift)
}

// Returns the source's words for all that's between the span's first and last.
inline fn Alignment.inner_words(self, source: [u64]) -> [u64] {
  source[@span.first + 1 + @offset..@span.last + 1 + @offset]
}

// Combines a source row into the span of a destination row.
pub inline fn Alignment.combine(self, source: [u64], edit row: [u64], op: WordOp) {
  Span { first, last, first_mask, last_mask } = @span
  row[first] = blend(row[first], op.apply(@edge_word(source, first), row[first]), first_mask)
  if first == last { return }
  combine_words(@inner_words(source), edit row[first + 1..last], @shift, op)
  row[last] = blend(row[last], op.apply(@edge_word(source, last), row[last]), last_mask)
}

inline fn combine_words(source: [u64], edit words: [u64], shift: Bit, op: WordOp) {
  require source.size == words.size + 1

  for i, edit word in words {
    word = op.apply(straddle(source[i], source[i + 1], shift), word)
  }
}
