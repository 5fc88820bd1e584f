import ../geometry { Transfer }
import ./span { Span }
import ./words { Bit, word_bits }

// How the strips of a source line up with a span of a destination's.
//
// Strip i of the destination lies over strips i + offset and i + offset + 1 of the source, starting
// at bit `shift` of the former. At either end of the span, one of those may be outside the source.
// None of its bits would get past the span's mask, so the nearest strip is read in its place.
pub data Alignment { span: Span, offset: Int, shift: Bit, source_last: Size }

pub inline fn Alignment.of(columns: Transfer) -> Alignment {
  claim result.is_for(columns)

  distance = columns.from - columns.to.start
  Alignment {
    span: Span.of(columns.to),
    offset: distance.floor_div(word_bits),
    shift: distance.floor_mod(word_bits),
    source_last: (columns.to.end - 1 + distance) / word_bits,
  }
}

pub spec fn Alignment.is_for(self, columns: Transfer) -> Bool {
  @span.is_for(columns.to)
    and @offset * word_bits + @shift == columns.from - columns.to.start
    and @source_last == columns.source_of(columns.to.end - 1) / word_bits
}

// Returns the two strips of the source that a strip of the span lies over.
pub inline fn Alignment.sources(self, strip: Size) -> (Size, Size) {
  (max(strip + @offset, 0), min(strip + @offset + 1, @source_last))
}
