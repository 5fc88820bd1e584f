// Grids as text, with a line for each row, `#` for a set bit and `.` for a clear one.

part of bitgrid

// Lines and columns count from 1, as an editor's do.
pub type BadPicture = uneven_line(Int) | unknown_character(Int, Int)

BadPicture is Shown {
  fn text(self) -> Text {
    match self {
      :uneven_line(line) => "line {line} isn't as long as the first"
      :unknown_character(line, column) => "line {line}, column {column} is neither # nor ."
    }
  }
}

// Reads a picture such as "#..\n.##". Its last line may end with a newline.
pub fn Grid.parse(picture: Str) -> Grid fails BadPicture {
  lines = picture.lines()
  width = lines.first()?.size else 0

  // Only the lines before an uneven one get rows, so a short text can't ask for a huge grid.
  height = lines.find_where(line => line.size != width) else lines.size
  var grid = Grid.new(width, height)
  for y, line in lines {
    if y < height and grid.read_line(y, line) { continue }
    x = line.bytes.find_where(byte => byte != '#' and byte != '.') else fail :uneven_line(y + 1)
    fail :unknown_character(y + 1, x + 1)
  }

  grid
}

// Returns false if the line has an unknown character.
simd fn Grid.read_line(edit self, y: Size, line: [u8]) -> Bool {
  require y < @height, line.size == @width

  for strip in 0..@width / word_bits {
    @set_word(strip, y, word_of(line.chunk(strip, word_bits)) else return false)
  }

  rest = line.last_items(@width % word_bits)
  if rest.is_empty() { return true }
  var padded = [u8('.'); word_bits]
  padded[..rest.size].copy_from(rest)
  @set_word(@strips - 1, y, word_of(padded) else return false)
  true
}

inline fn word_of(characters: [u8]) -> u64? {
  require characters.size == word_bits
  claim if result is some(word) {
    every x in 0..word_bits { bit_at(word, x) == (characters[x] == '#') }
  }

  set = bitmask_x64(x => characters[x] == '#')
  clear = bitmask_x64(x => characters[x] == '.')
  if set == ~clear { set } else { none }
}

Grid is Shown {
  // There's no newline after the last row.
  fn text(self) -> Text { Text.of(@picture()) }
}

simd fn Grid.picture(self) -> List<Ascii> {
  line_size = @width + 1
  var picture = List<Ascii>.filled(line_size * @height + word_bits, 0)
  for y in 0..@height {
    // The last strip's padding runs on into the next line, which is written over it.
    edit line = picture[y * line_size..]
    for strip in 0..@strips {
      word = @strip(strip)[y]
      edit characters = line.chunk(strip, word_bits)
      for x in 0..word_bits {
        characters[x] = if bit_at(word, x) { '#' } else { '.' }
      }
    }

    line[@width] = '\n'
  }

  picture.truncate(max(line_size * @height - 1, 0))
  picture
}
