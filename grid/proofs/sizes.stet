// Why adding up a region's pieces counts each of its bits once.

part of bitgrid

proof fn counts_add(
  area: Rect,
  whole: fn(Int, Int) -> Bool,
  a: fn(Int, Int) -> Bool,
  b: fn(Int, Int) -> Bool,
) {
  require is_in_reach(area)
  require every x: Int, y: Int {
    whole(x, y) == (a(x, y) or b(x, y)) and not (a(x, y) and b(x, y))
  }

  claim count_where(area, whole) == count_where(area, a) + count_where(area, b)
}

proof fn count_is_within_area(area: Rect, holds: fn(Int, Int) -> Bool) {
  claim 0 <= count_where(area, holds) <= area.width * area.height
}

// The area makes no difference, so long as it has every position that counts.
proof fn counts_agree(inner: Rect, a: fn(Int, Int) -> Bool, outer: Rect, b: fn(Int, Int) -> Bool) {
  require is_in_reach(inner), is_in_reach(outer)
  require outer.x <= inner.x, inner.x + inner.width <= outer.x + outer.width
  require outer.y <= inner.y, inner.y + inner.height <= outer.y + outer.height
  require every x: Int, y: Int { a(x, y) == b(x, y) and (inner.has(x, y) or not a(x, y)) }
  claim count_where(inner, a) == count_where(outer, b)

  sums_agree(inner, a, outer, b, outer.y + outer.height)
}

proof fn sums_agree(
  inner: Rect,
  a: fn(Int, Int) -> Bool,
  outer: Rect,
  b: fn(Int, Int) -> Bool,
  end: Int,
) {
  require outer.x <= inner.x, inner.x + inner.width <= outer.x + outer.width
  require is_in_reach(outer), outer.y <= inner.y, outer.y <= end <= outer.y + outer.height
  require every x: Int, y: Int { a(x, y) == b(x, y) and (inner.has(x, y) or not a(x, y)) }
  decreases end - outer.y
  claim range_list(outer.y, end)
      .sum(y => range_list(outer.x, outer.x + outer.width).count(x => b(x, y)))
    == range_list(inner.y, min(end, inner.y + inner.height))
      .sum(y => range_list(inner.x, inner.x + inner.width).count(x => a(x, y)))

  if outer.y < end {
    sums_agree(inner, a, outer, b, end - 1)
    rows_agree(inner, a, outer.x, outer.x + outer.width, b, end - 1)
  }
}

proof fn rows_agree(
  inner: Rect,
  a: fn(Int, Int) -> Bool,
  start: Int,
  end: Int,
  b: fn(Int, Int) -> Bool,
  y: Int,
) {
  require start <= inner.x, start <= end
  require every x in start..end { a(x, y) == b(x, y) and (inner.has(x, y) or not a(x, y)) }
  decreases end - start
  claim range_list(start, end).count(x => b(x, y))
    == range_list(inner.x, min(end, inner.x + inner.width)).count(x => a(x, y))

  if start < end { rows_agree(inner, a, start, end - 1, b, y) }
}

proof fn piece_counts_its_bits(area: Rect, piece: Piece) {
  require is_in_reach(area), piece.is_real(), area.x % word_bits == 0
  require every x: Int, y: Int { area.has(x, y) or not piece.has(x, y) }
  claim count_where(area, (x, y) => piece.has(x, y)) == ones_below(piece.bits, word_bits) > 0

  word = Rect { x: piece.strip * word_bits, y: piece.y, width: piece.bits.bit_width(), height: 1 }
  leading_zeros_are_clear(piece.bits)
  prove piece.has(word.x + word.width - 1, piece.y)
  counts_agree(word, (x, y) => piece.has(x, y), area, (x, y) => piece.has(x, y))
  row_counts_a_piece(piece, word.width)
  prove every end in word.width..=word_bits {
    ones_below(piece.bits, end) == ones_below(piece.bits, word.width)
  }
}

proof fn row_counts_a_piece(piece: Piece, end: Int) {
  spec left = piece.strip * word_bits

  require 0 <= end <= word_bits

  claim range_list(left, left + end).count(x => piece.has(x, piece.y))
    == ones_below(piece.bits, end)

  if end > 0 { row_counts_a_piece(piece, end - 1) }
}

// Whether a rectangle is near enough that each of its positions fits in an Int.
spec fn is_in_reach(area: Rect) -> Bool { 0 <= area.x <= max_side and 0 <= area.y <= max_side }
