// Grids as text, with a line for each row, `#` for a set bit and `.` for a clear one.

part of bitgrid

// Lines and columns count from 1, as an editor's do.
pub type BadPicture = uneven_line(Int) | unknown_character(Int, Int)

BadPicture is Shown {
  fn text(self) -> Text {
    match self {
      :uneven_line(line) => "line {line} isn't as long as the first"
      :unknown_character(line, column) => "line {line}, column {column} is neither # nor ."
    }
  }
}

// Reads a picture such as "#..\n.##". Its last line may end with a newline.
pub fn Grid.parse(picture: Str) -> Grid fails BadPicture {
  lines = picture.lines()
  width = lines.first()?.size else 0

  // Every line is checked first, so that a short text can't ask for a huge grid.
  for y, line in lines {
    if line.bytes.find_where(byte => byte != '#' and byte != '.') is some(x) {
      fail :unknown_character(y + 1, x + 1)
    }

    if line.size != width { fail :uneven_line(y + 1) }
  }

  Grid.filled_by(width, lines.size, (x, y) => lines[y][x] == '#')
}

Grid is Shown {
  // There's no newline after the last row.
  fn text(self) -> Text {
    var picture = ""
    for y in 0..@height {
      if y > 0 { picture.push('\n') }
      for x in 0..@width {
        picture.push(if @is_set(x, y) { '#' } else { '.' })
      }
    }

    picture
  }
}
