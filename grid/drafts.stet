// Grids whose strips are made in turn, so that their words needn't be cleared first.

part of bitgrid

// Each strip is appended to `words` in whole vectors, and then ended.
type Draft { width: Size, height: Size, words: List<u64> }

inline fn Draft.new(width: Size, height: Size) -> Draft {
  var words = List<u64>()
  words.reserve_exact(word_count(words_for(width), height))
  Draft { width, height, words }
}

// Returns how many strips have to be made.
inline fn Draft.strips(self) -> Size {
  if @height == 0 { 0 } else { words_for(@width) }
}

// Drops the words that are too many.
inline fn Draft.end_strip(edit self, strip: Size) { @words.truncate((strip + 1) * @height) }

inline fn Draft.finish(take self) -> Grid {
  require @words.size == @strips() * @height
  proved require every x in @width..@strips() * word_bits, y in 0..@height { not @is_set(x, y) }
  claim result.width == @width and result.height == @height
  claim every x in 0..@width, y in 0..@height { result.is_set(x, y) == @is_set(x, y) }

  @words.grow_by(spare_words, 0)
  Grid { width: @width, height: @height, strips: words_for(@width), words: take @words }
}

spec fn Draft.is_set(self, x: Int, y: Int) -> Bool { stored_bit(@words, @height, x, y) }
