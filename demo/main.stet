// A ship flies through a cave until it hits the rock. Then a map shows where it would have fitted.
import bitgrid { Grid, Pattern, Point }

const cave_picture = """
  ############################################
  ##......######..........#########.....######
  #.........###.............######........####
  #..........#................###...........##
  #............................#.............#
  #..........................................#
  #..................#.......................#
  ##................###...............#......#
  ####.............######............###....##
  ############################################
  """

const ship_picture = """
  ##...
  .####
  ##...
  """

fn main() {
  cave = Grid.parse(cave_picture)
  ship = Grid.parse(ship_picture)

  flight = cave.slide(ship, Point { x: 2, y: 4 }, step: Point { x: 1, y: 0 }, max_steps: cave.width)
  if flight.contact is some(contact) {
    Console.print("The ship hits the rock at ({contact.x}, {contact.y}).")
  }

  var screen = copy cave
  screen.draw(ship, flight.end)
  Console.print("Just before that:\n{screen}")

  // Shrinking the open space by the ship's shape leaves each position that its nose can be in.
  var open = copy cave
  open.invert(open.bounds())
  safe = open.shrunk(Pattern.new(ship, Point { x: 4, y: 1 }))
  Console.print("Its nose can be in {safe.count()} positions:\n{safe.trimmed()}")
}
