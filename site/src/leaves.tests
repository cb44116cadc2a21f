const bush = Clump { center: Spot(100, 0), radius: 20 }

test "leaves block a line that passes through them, and not one that only touches them" {
  expect bush.blocks(Spot(0, 19), Spot(200, 19))
  expect not bush.blocks(Spot(0, 20), Spot(200, 20))
}

test "leaves beyond either end of a line don't block it" {
  expect not bush.blocks(Spot(0, 0), Spot(80, 0))
  expect not bush.blocks(Spot(120, 0), Spot(300, 0))
}

test "a bird inside the leaves is hidden from everywhere" {
  expect bush.blocks(Spot(110, 0), Spot(300, 0))
  expect bush.blocks(Spot(110, 0), Spot(110, 0))
}

test "agrees with walking along the line" (x: u8, y: u8, radius: u8, from: (u8, u8), to: (u8, u8)) {
  clump = Clump { center: Spot(x, y), radius }
  (start, end) = (Spot(from.0, from.1), Spot(to.0, to.1))
  var nearest = F64.infinity()
  for step in 0..=2000 {
    point = start.vector() + (end.vector() - start.vector()) * (F64(step) / 2000.0)
    nearest = min(nearest, (point - clump.center.vector()).length())
  }

  // The walk's steps are under 0.2 long, so it passes within 0.1 of the nearest point.
  if clump.blocks(start, end) {
    expect nearest < F64(radius) + 0.1
  } else {
    expect nearest > F64(radius) - 0.001
  }
}
