// What a caller can't see in a result. The other tests are in tests/.

test "squares, diamonds and discs up to radius 32 take the one-pass path" {
  radius = each(0..=33)
  for pattern in [Pattern.square(radius), Pattern.diamond(radius), Pattern.disc(radius)] {
    expect (pattern.centered_lines() is not none) == (radius <= 32)
    expect (pattern.reflected().centered_lines() is not none) == (radius <= 32)
  }
}
