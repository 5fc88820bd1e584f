import ../geometry { Interval }
import ./words { bit_at, blend, mask_from, mask_through, word_bits }

// The words of a row that hold some columns. Those between the first and the last are covered
// whole, and the masks say which bits of the other two are. If the first word is also the last, the
// two masks are the same.
pub data Span { first: Size, last: Size, first_mask: u64, last_mask: u64 } where first <= last

pub fn Span.of(columns: Interval) -> Span {
  claim never panics
  claim every x: Size { result.covers(x) == (columns.start <= x < columns.end) }
  claim if result.first == result.last { result.first_mask == result.last_mask }

  first = columns.start / word_bits
  last = (columns.end - 1) / word_bits
  first_mask = mask_from(columns.start % word_bits)
  last_mask = mask_through((columns.end - 1) % word_bits)
  if first < last { return Span { first, last, first_mask, last_mask } }
  Span { first, last, first_mask: first_mask & last_mask, last_mask: first_mask & last_mask }
}

pub spec fn Span.covers(self, x: Int) -> Bool {
  word = x / word_bits
  if word == @first {
    bit_at(@first_mask, x % word_bits)
  } else if word == @last {
    bit_at(@last_mask, x % word_bits)
  } else {
    @first < word < @last
  }
}

// Counts the bits that are set in this part of a row.
pub inline fn Span.count(self, row: [u64]) -> Int {
  var total = (row[@first] & @first_mask).count_ones()
  if @first == @last { return total }
  for word in row[@first + 1..@last] { total += word.count_ones() }
  total + (row[@last] & @last_mask).count_ones()
}

// Replaces this part of each word of a row with the same part of `change(word)`.
pub inline fn Span.update(self, edit row: [u64], change: fn(u64) -> u64) {
  row[@first] = blend(row[@first], change(row[@first]), @first_mask)
  if @first == @last { return }
  for edit word in row[@first + 1..@last] { word = change(word) }
  row[@last] = blend(row[@last], change(row[@last]), @last_mask)
}
