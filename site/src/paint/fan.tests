import ../plane { Spot }

// Counts the edges that are crossed on the way to the right, as the canvas's even-odd rule does.
fn is_inside(corners: [Vector], spot: Spot) -> Bool {
  point = spot.vector()
  var crossings = 0
  for i, from in corners {
    to = corners[(i + 1) % corners.size]
    if (from.y > point.y) == (to.y > point.y) { continue }
    if point.x < from.x + (to.x - from.x) * (point.y - from.y) / (to.y - from.y) { crossings += 1 }
  }

  crossings % 2 == 1
}

test "no fan gets out of a clump that he's flying through" {
  clump = Clump { center: Spot(500, 300), radius: 38 }
  expect is_inside(shadow_of(clump, Vector(490.0, 300.0)), Spot(900, 300))
}
