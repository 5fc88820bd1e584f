import ./vectors { Vector, load, vector_of }
import ./words { Bit, blend, mask_from }

// Some rows of a strip of one grid, which lie over two strips of another from bit `shift` of `left`
// on. `mask` has the bits of those two that count.
pub data Overlap { words: [u64], left: [u64], right: [u64], shift: Bit, mask: u64 }

// Returns the set bits of a row's word that lie on set bits.
pub inline fn Overlap.contacts(self, row: Int) -> u64 {
  @rotated_contacts(@words[row], @left[row], @right[row]).rotate_right(@shift)
}

// Returns a word for each row from this one on, which is clear if that row has no contact.
pub inline fn Overlap.contacts_from(self, row: Int) -> Vector {
  (words, left, right) = (load(@words, row), load(@left, row), load(@right, row))
  vector_of(lane => @rotated_contacts(words[lane], left[lane], right[lane]))
}

// One rotation of the word takes the place of shifting both of those under it.
inline fn Overlap.rotated_contacts(self, word: u64, left: u64, right: u64) -> u64 {
  word.rotate_left(@shift) & blend(right, left, mask_from(@shift)) & @mask
}
