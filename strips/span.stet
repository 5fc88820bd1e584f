import ../geometry { Interval }
import ./words { bit_at, mask_from, mask_through, repeated, word_bits }

// The strips that hold some columns. Those between the first and the last are covered whole, and
// the masks say which bits of the other two are. If the first strip is also the last, the two masks
// are the same.
pub data Span { first: Size, last: Size, first_mask: u64, last_mask: u64 } where first <= last

pub fn Span.of(columns: Interval) -> Span {
  claim never panics
  claim every x: Size { result.covers(x) == (columns.start <= x < columns.end) }
  claim if result.first == result.last { result.first_mask == result.last_mask }

  first = columns.start / word_bits
  last = (columns.end - 1) / word_bits
  first_mask = mask_from(columns.start % word_bits)
  last_mask = mask_through((columns.end - 1) % word_bits)
  if first < last { return Span { first, last, first_mask, last_mask } }
  Span { first, last, first_mask: first_mask & last_mask, last_mask: first_mask & last_mask }
}

pub spec fn Span.covers(self, x: Int) -> Bool {
  word = x / word_bits
  if word == @first {
    bit_at(@first_mask, x % word_bits)
  } else if word == @last {
    bit_at(@last_mask, x % word_bits)
  } else {
    @first < word < @last
  }
}

// Returns the bits that the span covers in one of its strips.
pub inline fn Span.mask(self, strip: Size) -> u64 {
  (@first_mask | repeated(strip != @first)) & (@last_mask | repeated(strip != @last))
}
