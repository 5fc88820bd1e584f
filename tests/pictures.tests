import bitgrid { BadPicture, Grid }
import random
import ./samples { any_grid }

test "a picture is read, and shown again" {
  grid = Grid.parse("#..\n.##\n")
  expect (grid.width, grid.height) == (3, 2)
  expect grid == Grid.filled_by(3, 2, (x, y) => (x == 0) == (y == 0))
  expect "{grid}" == "#..\n.##"
  expect Grid.parse("#..\r\n.##") == grid
  expect Grid.parse("") == Grid.new(0, 0)
}

test "a bad picture's failure says where the problem is" {
  expect Grid.parse("##\n#") fails :uneven_line(2)
  expect Grid.parse("##\n##\n###") fails :uneven_line(3)
  expect Grid.parse("###\n#.é") fails :unknown_character(2, 3)
  expect "{BadPicture.uneven_line(2)}" == "line 2 isn't as long as the first"
  expect "{BadPicture.unknown_character(2, 3)}" == "line 2, column 3 is neither # nor ."
}

fn plain_text(grid: Grid) -> Text {
  var picture = ""
  for y in 0..grid.height {
    if y > 0 { picture.push('\n') }
    for x in 0..grid.width {
      picture.push(if grid.is_set(x, y) { '#' } else { '.' })
    }
  }

  picture
}

type Outcome = parsed(Grid) | refused(BadPicture)

fn plain_parse(picture: Str) -> Outcome {
  lines = picture.lines()
  width = lines.first()?.size else 0
  for y, line in lines {
    if line.bytes.find_where(byte => byte != '#' and byte != '.') is some(x) {
      return :refused(:unknown_character(y + 1, x + 1))
    }

    if line.size != width { return :refused(:uneven_line(y + 1)) }
  }

  :parsed(Grid.filled_by(width, lines.size, (x, y) => lines[y][x] == '#'))
}

fn expect_plain_parse(picture: Str) {
  outcome = Outcome.parsed(Grid.parse(picture)) catch problem { Outcome.refused(problem) }
  expect outcome == plain_parse(picture)
}

test "a picture is shown and read as a plain version does, even if it's damaged" (seed: u64) {
  var rng = random.new(seed)
  grid = any_grid(edit rng)
  var picture = "{grid}"
  expect picture == plain_text(grid)
  expect_plain_parse(picture)
  expect_plain_parse("\u{feff}{picture.replace("\n", "\r\n")}\r\n")

  for _ in 0..3 {
    at = rng.below(picture.size + 1)
    damage = ["", "#", "x", "\n", "\r", "\u{0}"][rng.below(6)]
    picture.replace_range(at, min(at + rng.below(2), picture.size), damage)
    expect_plain_parse(picture)
  }
}

test "any text is read or refused as a plain version does" (picture: Text) {
  expect_plain_parse(picture)
}
