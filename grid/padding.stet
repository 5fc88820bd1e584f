// What follows from the padding and the spare words being clear.

part of bitgrid

// Two grids are equal exactly if they have the same size and the same bits, however they were made.
pub proof fn only_bits_affect_equality(a: Grid, b: Grid) {
  claim (a == b) == a.looks_like(b)

  if a.looks_like(b) {
    prove every i in 0..a.strips * a.height { a.words[i] == b.words[i] } by {
      (strip, y) = (i / a.height, i % a.height)
      index_is_in_a_strip(a, i)
      word_has_its_columns(a, strip, y)
      same_bits_make_the_same_word(a.words[i], b.words[i])
    }
  }
}

// Such grids have the same counts too.
pub proof fn only_bits_affect_counts(a: Grid, b: Grid, area: Rect) {
  require a.looks_like(b)
  claim a.count() == b.count() and a.count_in(area) == b.count_in(area)

  // They're equal, so no call can tell them apart.
  only_bits_affect_equality(a, b)
}

spec fn Grid.looks_like(self, other: Grid) -> Bool {
  @bounds() == other.bounds() and every x: Int, y: Int { @is_set(x, y) == other.is_set(x, y) }
}

// A whole word can be taken for its 64 columns, even if some of them are outside the grid.
proof fn word_has_its_columns(grid: Grid, strip: Size, y: Size) {
  require strip < grid.strips, y < grid.height
  claim every bit in 0..word_bits {
    bit_at(stored_word(grid.words, grid.height, strip, y), bit)
      == grid.is_set(strip * word_bits + bit, y)
  }
}

proof fn set_word_has_a_bit(grid: Grid, strip: Size, y: Size) {
  spec word = stored_word(grid.words, grid.height, strip, y)

  require strip < grid.strips, y < grid.height, word != 0

  claim word.trailing_zeros() < word_bits and grid.is_set(first_column(strip, word), y)
}

proof fn index_is_in_a_strip(grid: Grid, index: Size) {
  require index < grid.strips * grid.height
  claim grid.height > 0 and index / grid.height < grid.strips
  claim grid.words[index]
    == stored_word(grid.words, grid.height, index / grid.height, index % grid.height)
}
