// Grids as text, with a line for each row, `#` for a set bit and `.` for a clear one.

part of bitgrid

// Lines and columns count from 1, as an editor's do.
pub type BadPicture = uneven_line(Int) | unknown_character(Int, Int)

BadPicture is Shown {
  fn text(self) -> Text {
    match self {
      :uneven_line(line) => "line {line} isn't as long as the first"
      :unknown_character(line, column) => "line {line}, column {column} is neither # nor ."
    }
  }
}

// Reads a picture such as "#..\n.##". Its last line may end with a newline.
pub fn Grid.parse(picture: Str) -> Grid fails BadPicture {
  spec rows = picture.lines()

  claim never panics
  claim succeeds == every row in rows { row.size == rows[0].size and is_all_bits(row) }
  claim if succeeds {
    result.height == rows.size
      and result.width == (rows.first()?.size else 0)
      and every y in 0..result.height { result.has_line(y, rows[y]) }
  }

  lines = picture.lines()
  width = lines.first()?.size else 0

  // Only the lines before an uneven one get rows, so a short text can't ask for a huge grid.
  height = lines.find_where(line => line.size != width) else lines.size
  var grid = Grid.new(width, height)
  for y, line in lines {
    if y < height and grid.read_line(y, line) { continue }
    x = line.bytes.find_where(byte => byte != '#' and byte != '.') else fail :uneven_line(y + 1)
    fail :unknown_character(y + 1, x + 1)
  }

  grid
}

spec fn is_all_bits(line: [u8]) -> Bool {
  every byte in line { byte == '#' or byte == '.' }
}

// Whether row y is set just where the line has a `#`.
spec fn Grid.has_line(self, y: Size, line: [u8]) -> Bool {
  line.size == @width and every x in 0..@width { @is_set(x, y) == (line[x] == '#') }
}

// Returns false if the line has an unknown character.
simd fn Grid.read_line(edit self, y: Size, line: [u8]) -> Bool {
  require y < @height, line.size == @width
  claim never panics
  claim result == is_all_bits(line)
  claim if result { @has_line(y, line) }
  claim every x in 0..@width, row in 0..@height {
    row == y or @is_set(x, row) == (old self).is_set(x, row)
  }

  for strip in 0..@width / word_bits {
    invariant every x in 0..strip * word_bits {
      line[x] == if @is_set(x, y) { '#' } else { '.' }
    }

    @set_word(strip, y, word_of(line.chunk(strip, word_bits)) else return false)
  }

  rest = line.last_items(@width % word_bits)
  if rest.is_empty() { return true }
  var padded = [u8('.'); word_bits]
  padded[..rest.size].copy_from(rest)
  @set_word(@strips - 1, y, word_of(padded) else return false)
  true
}

inline fn word_of(characters: [u8]) -> u64? {
  require characters.size == word_bits
  claim (result is not none) == is_all_bits(characters)
  claim if result is some(word) {
    every x in 0..word_bits { bit_at(word, x) == (characters[x] == '#') }
  }

  set = bitmask_x64(x => characters[x] == '#')
  clear = bitmask_x64(x => characters[x] == '.')
  prove if is_all_bits(characters) { set == ~clear } by {
    same_bits_make_the_same_word(set, ~clear)
  }

  if set == ~clear { set } else { none }
}

Grid is Shown {
  // There's no newline after the last row.
  fn text(self) -> Text {
    claim never panics
    claim @is_shown_by(result)

    Text.of(@picture())
  }
}

spec fn Grid.is_shown_by(self, picture: [u8]) -> Bool {
  picture.size == max((@width + 1) * @height - 1, 0) and every x in 0..=@width, y in 0..@height {
    at = y * (@width + 1) + x
    at >= picture.size or picture[at] == @character_at(x, y)
  }
}

// A row's newline is in the column after its last.
spec fn Grid.character_at(self, x: Size, y: Size) -> u8 {
  if x == @width { '\n' } else if @is_set(x, y) { '#' } else { '.' }
}

simd fn Grid.picture(self) -> List<Ascii> {
  claim never panics
  claim @is_shown_by(result)

  line_size = @width + 1
  var picture = List<Ascii>.filled(line_size * @height + word_bits, 0)
  for y in 0..@height {
    invariant every x in 0..=@width, row in 0..y {
      row * line_size + x < y * line_size and picture[row * line_size + x] == @character_at(x, row)
    }

    @write_line(y, edit picture[y * line_size..])
  }

  picture.truncate(max(line_size * @height - 1, 0))
  picture
}

// The last strip's padding runs on into the next line, which is written over it.
inline fn Grid.write_line(self, y: Size, edit line: [Ascii]) {
  require y < @height, line.size > @strips * word_bits
  claim every x in 0..=@width { line[x] == @character_at(x, y) }

  for strip in 0..@strips {
    word = @strip(strip)[y]
    write_word(word, edit line.chunk(strip, word_bits))
  }

  line[@width] = '\n'
}

inline fn write_word(word: u64, edit characters: [Ascii]) {
  require characters.size == word_bits
  claim every x in 0..word_bits {
    characters[x] == if bit_at(word, x) { '#' } else { '.' }
  }

  for x in 0..word_bits {
    characters[x] = if bit_at(word, x) { '#' } else { '.' }
  }
}
