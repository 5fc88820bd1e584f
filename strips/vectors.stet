// Words that are handled together, which are usually the same columns of eight rows.

import ./words { bit_at, blend }

pub const lanes = 8
pub const vector_bytes = 8 * lanes

pub type Vector = [u64; lanes]

// Returns a word of some vectors that follow each other.
pub spec fn row_of(vectors: [Vector], y: Int) -> u64 {
  if 0 <= y < vectors.size * lanes { vectors[y / lanes][y % lanes] } else { 0 }
}

pub inline fn vector_of(word: fn(Int) -> u64) -> Vector {
  var vector = [u64(0); lanes]
  for lane in 0..lanes { vector[lane] = word(lane) }
  vector
}

pub inline fn load(words: [u64], at: Int) -> Vector {
  require 0 <= at <= words.size - lanes
  claim every lane in 0..lanes { result[lane] == words[at + lane] }

  vector_of(lane => words[at + lane])
}

pub inline fn store(edit words: [u64], at: Int, vector: Vector) {
  require 0 <= at <= words.size - lanes

  for lane in 0..lanes { words[at + lane] = vector[lane] }
}

// How many words ahead a pass over a large grid asks for memory, so that it arrives in time.
pub const prefetch_distance = 512

// Appends a vector, or several.
pub inline fn append<n>(edit words: List<u64>, more: [u64; n]) {
  claim words == old words + more

  for at in 0..n by lanes { words.prefetch(words.size + prefetch_distance + at) }
  words.extend(more)
}

// Returns a vector that has `word` in its first `count` lanes, and is clear in the rest.
pub inline fn first_lanes(count: Int, word: u64) -> Vector {
  claim every lane in 0..lanes {
    result[lane] == if lane < count { word } else { 0 }
  }

  vector_of(lane => if lane < count { word } else { 0 })
}

// Like `load`, but only the first `count` lanes are kept.
pub inline fn load_first(words: [u64], at: Int, count: Int) -> Vector {
  vector = load(words, at)
  vector_of(lane => if lane < count { vector[lane] } else { 0 })
}

// Like `store`, but only the bits that are set in `masks` are written.
pub inline fn store_masked(edit words: [u64], at: Int, vector: Vector, masks: Vector) {
  claim every i in 0..words.size {
    words[i]
      == if at <= i < at + lanes and masks[i - at] != 0 {
        blend((old words)[i], vector[i - at], masks[i - at])
      } else {
        (old words)[i]
      }
  }

  before = load(words, at)
  store(edit words, at, vector_of(lane => blend(before[lane], vector[lane], masks[lane])))
}

// Whether the bytes begin with the vector's bits, lowest first.
pub spec fn holds_vector(bytes: [u8], vector: Vector) -> Bool {
  bytes.size >= vector_bytes and every lane in 0..8, bit in 0..64 {
    bit_at(vector[lane], bit) == bit_at(bytes[8 * lane + bit / 8], bit % 8)
  }
}

pub inline fn load_bytes(bytes: [u8]) -> Vector {
  require bytes.size >= vector_bytes
  claim holds_vector(bytes, result)

  vector_of(lane => bytes.load_le64(8 * lane))
}

pub inline fn store_bytes(edit bytes: [u8], vector: Vector) {
  require bytes.size >= vector_bytes
  claim holds_vector(bytes, vector)
  claim every i in vector_bytes..bytes.size { bytes[i] == (old bytes)[i] }

  for lane in 0..lanes { bytes.store_le64(8 * lane, vector[lane]) }
}

// Swaps lane j of vector i with lane i of vector j.
pub inline fn transpose_words(edit tile: [Vector; lanes]) {
  claim every i in 0..8, j in 0..8 { tile[i][j] == (old tile)[j][i] }

  swap_corners<1>(edit tile)
  swap_corners<2>(edit tile)
  swap_corners<4>(edit tile)
}

// Cuts the tile into squares of 2n words a side, and swaps their top right and bottom left
// quarters.
inline fn swap_corners<n>(edit tile: [Vector; lanes]) {
  claim every i in 0..8, j in 0..8 {
    moved = (j / n % 2 - i / n % 2) * n
    tile[i][j] == (old tile)[i + moved][j - moved]
  }

  for i in 0..lanes {
    if i & n == 0 {
      (upper, lower) = (tile[i], tile[i | n])
      tile[i] = vector_of(lane => if lane & n == 0 { upper[lane] } else { lower[lane ^ n] })
      tile[i | n] = vector_of(lane => if lane & n == 0 { upper[lane ^ n] } else { lower[lane] })
    }
  }
}

pub inline fn union_of(a: Vector, b: Vector) -> Vector {
  claim every lane in 0..lanes { (result[lane] == 0) == (a[lane] == 0 and b[lane] == 0) }

  vector_of(lane => a[lane] | b[lane])
}

// Returns the index of the first of `size` words that isn't clear. `words_from` returns the vector
// that starts at an index, and any lanes past the last word are ignored.
pub inline fn find_set_word(size: Size, words_from: fn(Int) -> Vector) -> Int? {
  for at in 0..size by lanes {
    index = at + (first_set_lane(words_from(at)) else continue)
    return if index < size { index } else { none }
  }

  none
}

// Like `find_set_word`, for words in memory that have spare ones after them.
pub inline fn first_set_word(words: [u64], size: Size) -> Int? {
  require size + lanes - 1 <= words.size
  claim never panics
  claim if result is some(first) { 0 <= first < size and words[first] != 0 }
  claim every i in 0..(result else size) { words[i] == 0 }

  find_set_word(size, at => load(words, at))
}

pub inline fn last_set_word(words: [u64], size: Size) -> Int? {
  require size + lanes - 1 <= words.size
  claim never panics
  claim if result is some(last) { 0 <= last < size and words[last] != 0 }
  claim every i in (result else -1) + 1..size { words[i] == 0 }

  for i in reverse 0..size.ceil_div(lanes) {
    at = i * lanes
    if last_set_lane(load_first(words, at, size - at)) is some(lane) { return at + lane }
  }

  none
}

inline fn first_set_lane(vector: Vector) -> Int? {
  claim if result is some(lane) { 0 <= lane < lanes and vector[lane] != 0 }
  claim every lane in 0..lanes { lane >= (result else lanes) or vector[lane] == 0 }

  found = set_lanes(vector)
  if found == 0 { none } else { found.trailing_zeros() }
}

inline fn last_set_lane(vector: Vector) -> Int? {
  claim if result is some(lane) { 0 <= lane < lanes and vector[lane] != 0 }
  claim every lane in 0..lanes { lane <= (result else -1) or vector[lane] == 0 }

  found = set_lanes(vector)
  if found == 0 { none } else { found.bit_width() - 1 }
}

// Returns a bit for each lane, which is set unless the lane is clear.
inline fn set_lanes(vector: Vector) -> u8 {
  claim every lane in 0..8 { ((result >> lane) & 1 == 1) == (vector[lane] != 0) }

  var found = u8(0)
  for lane in 0..lanes {
    found |= if vector[lane] != 0 { u8(1) << lane } else { 0 }
  }

  found
}

// Covers `size` words with vectors, and calls `step` with the start and the masks of each. A lane's
// mask is `mask`, or clear if it's past the last word.
pub inline fn each_vector(size: Size, mask: u64, step: fn(Int, Vector)) {
  require size > 0

  last = (size - 1) / lanes * lanes
  for at in 0..last by lanes { step(at, [mask; lanes]) }
  step(last, first_lanes(size - last, mask))
}

// Like `each_vector`, from the last vector to the first.
pub inline fn each_vector_backward(size: Size, mask: u64, step: fn(Int, Vector)) {
  require size > 0

  whole = (size - 1) / lanes
  step(whole * lanes, first_lanes(size - whole * lanes, mask))
  for i in reverse 0..whole { step(i * lanes, [mask; lanes]) }
}
