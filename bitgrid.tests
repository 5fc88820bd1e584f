// What a caller can't see in a result. The other tests are in tests/.

test "squares, diamonds and discs up to radius 32 take the one-pass path" {
  radius = each(0..=33)
  for pattern in [Pattern.square(radius), Pattern.diamond(radius), Pattern.disc(radius)] {
    expect (pattern.centered_lines() is not none) == (radius <= 32)
    expect (pattern.reflected().centered_lines() is not none) == (radius <= 32)
  }
}

test "a square is known to be one, even if it's drawn with a margin or reflected" {
  radius = each(0, 1, 33, 70)
  side = 2 * radius + 1
  var shape = Grid.new(side + 5, side + 3)
  shape.fill(Rect { x: 2, y: 1, width: side, height: side })
  drawn = Pattern.new(shape, Point { x: 2 + radius, y: 1 + radius })
  for square in [Pattern.square(radius), drawn] {
    expect square.square_radius == radius and square.reflected().square_radius == radius
  }
}
