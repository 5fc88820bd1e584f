import bitgrid { Grid, Point, Slide }
import ./plain_regions { picture }

fn yard() -> Grid { picture("......#./......#./......#./...#..#./########") }

fn tee() -> Grid { picture("###/.#.") }

fn dot() -> Grid { picture("#") }

fn xy(x: Int, y: Int) -> Point { Point { x, y } }

fn blocked(steps: Int, end: Point, contact: Point) -> Slide { Slide { steps, end, contact } }

fn unblocked(steps: Int, end: Point) -> Slide { Slide { steps, end, contact: none } }

test "a piece drops until it lands" {
  expect yard().slide(tee(), xy(0, 0), xy(0, 1), 10) == blocked(2, xy(0, 2), xy(1, 4))
  expect yard().slide(tee(), xy(2, 0), xy(0, 1), 10) == blocked(1, xy(2, 1), xy(3, 3))
}

test "a slide doesn't test a step beyond its limit" {
  expect yard().slide(tee(), xy(0, 0), xy(0, 1), 2) == unblocked(2, xy(0, 2))
  expect yard().slide(tee(), xy(0, 0), xy(0, 1), 3) == blocked(2, xy(0, 2), xy(1, 4))
}

test "a limit of zero or less takes no step, and gives no contact" {
  from = each(xy(0, 0), xy(0, 2), xy(0, 3))
  expect yard().slide(tee(), from, xy(0, 1), each(0, -3, Int.min_value())) == unblocked(0, from)
}

test "a piece on the floor can slide along it, and off the edge" {
  expect yard().slide(tee(), xy(0, 2), xy(0, 1), 5) == blocked(0, xy(0, 2), xy(1, 4))
  expect yard().slide(tee(), xy(0, 2), xy(1, 0), 5) == blocked(1, xy(1, 2), xy(3, 3))
  expect yard().slide(tee(), xy(0, 2), xy(-1, 0), 5) == unblocked(5, xy(-5, 2))
}

test "a mask can slide in from outside" {
  expect yard().slide(tee(), xy(0, -20), xy(0, 1), 100) == blocked(22, xy(0, 2), xy(1, 4))
  expect yard().slide(tee(), xy(12, 0), xy(-1, 0), 100) == blocked(5, xy(7, 0), xy(6, 0))
  expect yard().slide(tee(), xy(-2, -2), xy(1, 1), 100) == blocked(3, xy(1, 1), xy(3, 3))
}

test "a long step can jump a thin wall" {
  expect yard().slide(dot(), xy(1, 0), xy(2, 0), 4) == unblocked(4, xy(9, 0))
  expect yard().slide(dot(), xy(0, 0), xy(2, 0), 4) == blocked(2, xy(4, 0), xy(6, 0))
}

test "a mask that starts in contact can step free" {
  expect yard().slide(dot(), xy(3, 3), xy(0, -1), 2) == unblocked(2, xy(3, 1))
  expect yard().slide(dot(), xy(3, 3), xy(0, 1), 2) == blocked(0, xy(3, 3), xy(3, 4))
}

test "a mask that stands still takes all of its steps or none" {
  expect yard().slide(dot(), xy(0, 0), xy(0, 0), 5) == unblocked(5, xy(0, 0))
  expect yard().slide(dot(), xy(3, 3), xy(0, 0), 5) == blocked(0, xy(3, 3), xy(3, 3))
}

test "a wide mask slides across the edges of words" {
  var grid = Grid.new(200, 2)
  grid.set(130, 0)
  grid.set(128, 1)
  thick = Grid.filled_by(70, 2, (_, _) => true)
  thin = Grid.filled_by(70, 1, (_, _) => true)
  expect grid.slide(thick, xy(0, 0), xy(1, 0), 100) == blocked(58, xy(58, 0), xy(128, 1))
  expect grid.slide(thin, xy(0, 0), xy(1, 0), 100) == blocked(60, xy(60, 0), xy(130, 0))
}

const lowest = Int.min_value()
const highest = Int.max_value()

// NOTES.md asks the owner about this.
test "a slide stops at the last offset that fits in an Int" {
  expect yard().slide(dot(), xy(highest - 5, 0), xy(2, 1), 9) == unblocked(2, xy(highest - 1, 2))
  expect yard().slide(dot(), xy(0, lowest + 4), xy(1, -2), 9) == unblocked(2, xy(2, lowest))

  // A second step that wrapped around would land on the wall.
  expect yard().slide(dot(), xy(6, 0), xy(lowest, 0), 9) == unblocked(1, xy(lowest + 6, 0))
}
