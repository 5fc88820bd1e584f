import ../geometry { Interval }
import ./words { bit_at, mask_from, mask_through, repeated, word_bits }

// The strips that hold some columns. Those between the first and the last are covered whole, and
// the masks say which bits of the other two are. If the first strip is also the last, the two masks
// are the same.
pub data Span { first: Size, last: Size, first_mask: u64, last_mask: u64 } where first <= last

pub fn Span.of(columns: Interval) -> Span {
  claim never panics
  claim every x: Size { result.covers(x) == (columns.start <= x < columns.end) }
  claim if result.first == result.last { result.first_mask == result.last_mask }
  claim result.is_for(columns)

  first = columns.start / word_bits
  last = (columns.end - 1) / word_bits
  first_mask = mask_from(columns.start % word_bits)
  last_mask = mask_through((columns.end - 1) % word_bits)
  if first < last { return Span { first, last, first_mask, last_mask } }
  Span { first, last, first_mask: first_mask & last_mask, last_mask: first_mask & last_mask }
}

pub spec fn Span.covers(self, x: Int) -> Bool {
  word = x / word_bits
  if word == @first {
    bit_at(@first_mask, x % word_bits)
  } else if word == @last {
    bit_at(@last_mask, x % word_bits)
  } else {
    @first < word < @last
  }
}

// Whether the span has just the strips that hold these columns, and `mask` picks out just their
// bits.
pub spec fn Span.is_for(self, columns: Interval) -> Bool {
  @first == columns.start / word_bits and @last == (columns.end - 1) / word_bits and every x: Size {
    if @first <= x / word_bits <= @last {
      bit_at(@mask(x / word_bits), x % word_bits) == columns.has(x)
    }
  }
}

// Returns the bits that the span covers in one of its strips.
pub inline fn Span.mask(self, strip: Size) -> u64 {
  (@first_mask | repeated(strip != @first)) & (@last_mask | repeated(strip != @last))
}

// Strips that are side by side and have the same mask, from `first` on.
pub data Group { first: Size, strips: Size, mask: u64 }

// A rectangle is taken a group at a time, and a group is usually one strip. But if the rectangle is
// as tall as its grid, the strips between the first and the last join up in memory, and are one
// group. That keeps a grid of only a few rows from wasting most of each vector.
pub inline fn Span.group_count(self, is_full_height: Bool) -> Size {
  strips = @last - @first + 1
  if is_full_height { min(strips, 3) } else { strips }
}

// Returns the strip at which a group starts. For the group after the last, that's the span's end.
pub spec fn Span.group_start(self, index: Int, count: Int) -> Int {
  if index > 1 { @last + 1 - (count - index) } else { @first + index }
}

// Returns one of the span's `count` groups.
pub inline fn Span.group(self, index: Size, count: Size) -> Group {
  joined = @last - @first + 1 - count
  first = @first + index + Int(index > 1) * joined
  Group { first, strips: 1 + Int(index == 1) * joined, mask: @mask(first) }
}
