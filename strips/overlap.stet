import ./layout { spare_words }
import ./vectors { Vector, find_set_word, lanes, load, union_of, vector_of }
import ./words {
  Bit, bit_at, blend, mask_from, rotation_moves_bit, trailing_zeros_are_clear, word_bits,
}

// Some rows of a strip of one grid, which lie over two strips of another from bit `shift` of `left`
// on. `mask` has the bits of those two that count.
pub data Overlap { words: [u64], left: [u64], right: [u64], shift: Bit, mask: u64 }

// Whether the words have this many rows, and spare ones after them.
pub fn Overlap.has_rows(self, rows: Int) -> Bool {
  rows <= @words.size - spare_words and @left.size == @words.size and @right.size == @words.size
}

// Whether a bit of a row's word is set, and lies on a set bit that counts.
pub spec fn Overlap.is_contact(self, row: Int, bit: Bit) -> Bool {
  under = (bit + @shift) % word_bits
  word_under = if bit + @shift < word_bits { @left.get(row) else 0 } else { @right.get(row) else 0 }
  bit_at(@words.get(row) else 0, bit) and bit_at(word_under, under) and bit_at(@mask, under)
}

pub spec fn Overlap.has_contact(self, row: Int) -> Bool {
  any bit in 0..word_bits { @is_contact(row, bit) }
}

// Returns how far below `top` the first row with a contact is, if that's less than `rows`.
pub inline fn Overlap.first_row(self, top: Size, rows: Size) -> Int? {
  require @has_rows(top + rows)
  claim never panics
  claim if result is some(row) { 0 <= row < rows and @has_contact(top + row) }
  claim every y in top..top + (result else rows) { not @has_contact(y) }

  find_set_word(rows, row => {
    invariant every y in top..top + row { not @has_contact(y) }

    @contacts_from(top + row)
  })
}

// Returns the first row in which either strip has a contact.
pub inline fn Overlap.first_row_with(self, other: Overlap, rows: Size) -> Int? {
  require @has_rows(rows), other.has_rows(rows)
  claim never panics
  claim if result is some(y) { 0 <= y < rows and (@has_contact(y) or other.has_contact(y)) }
  claim every y in 0..(result else rows) { not @has_contact(y) and not other.has_contact(y) }

  find_set_word(rows, row => {
    invariant every y in 0..row { not @has_contact(y) and not other.has_contact(y) }

    union_of(@contacts_from(row), other.contacts_from(row))
  })
}

// Returns the first bit of a row's word that's a contact, or 64 if none is.
pub inline fn Overlap.first_bit(self, row: Size) -> Int {
  require @has_rows(row + 1)
  claim never panics
  claim 0 <= result <= word_bits and (result == word_bits or @is_contact(row, result))
  claim every bit in 0..result { not @is_contact(row, bit) }

  rotated = @rotated_contacts(@words[row], @left[row], @right[row])
  proof rotation_keeps_contacts(self, row, rotated)
  proof trailing_zeros_are_clear(rotated.rotate_right(@shift))
  rotated.rotate_right(@shift).trailing_zeros()
}

// Returns a word for each row from this one on, which is clear if that row has no contact.
inline fn Overlap.contacts_from(self, row: Size) -> Vector {
  proved require @has_rows(row + 1)
  claim never panics
  claim every y in row..row + lanes { (result[y - row] != 0) == @has_contact(y) }

  (words, left, right) = (load(@words, row), load(@left, row), load(@right, row))
  rotated = vector_of(lane => @rotated_contacts(words[lane], left[lane], right[lane]))
  prove every y in row..row + lanes { (rotated[y - row] != 0) == @has_contact(y) } by {
    rotation_keeps_contacts(self, y, rotated[y - row])
  }

  rotated
}

// One rotation of the word takes the place of shifting both of those under it.
inline fn Overlap.rotated_contacts(self, word: u64, left: u64, right: u64) -> u64 {
  claim every bit in 0..64 {
    is_under = bit_at(if bit >= @shift { left } else { right }, bit) and bit_at(@mask, bit)
    bit_at(result, bit) == (is_under and bit_at(word.rotate_left(@shift), bit))
  }

  word.rotate_left(@shift) & blend(right, left, mask_from(@shift)) & @mask
}

proof fn rotation_keeps_contacts(overlap: Overlap, row: Size, rotated: u64) {
  spec contacts = rotated.rotate_right(overlap.shift)

  require overlap.has_rows(row + 1 - spare_words)
  require rotated
    == overlap.rotated_contacts(overlap.words[row], overlap.left[row], overlap.right[row])

  claim every bit in 0..word_bits { bit_at(contacts, bit) == overlap.is_contact(row, bit) }
  claim (rotated != 0) == overlap.has_contact(row)

  prove every bit in 0..word_bits { bit_at(contacts, bit) == overlap.is_contact(row, bit) } by {
    under = (bit + overlap.shift) % word_bits
    rotation_moves_bit(rotated, overlap.shift, bit, under)
    rotation_moves_bit(overlap.words[row], overlap.shift, bit, under)
  }

  prove (rotated == 0) == (contacts == 0)
  trailing_zeros_are_clear(contacts)
}
