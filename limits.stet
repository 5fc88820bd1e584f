// How large a grid can be, which is how proofs show that sums fit in an Int. These follow from
// Stet's own limits, so no call has to test them.

import ./strips/words { word_bits }

// A width or a height is a Size, so it's at most 2^56.
pub const max_side = Size.largest()
pub const max_strips = max_side / word_bits

// A grid's words are in one List, so there are at most 2^48.
pub const max_words = Size.max_items()
pub const max_bits = max_words * word_bits
