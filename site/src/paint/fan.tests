import ../plane { Spot }

// Counts the edges that are crossed on the way to the right, as the canvas's even-odd rule does.
fn is_inside(corners: [Vector], spot: Spot) -> Bool {
  point = spot.vector()
  var crossings = 0
  for i, from in corners {
    to = corners[(i + 1) % corners.size]
    if (from.y > point.y) == (to.y > point.y) { continue }
    if point.x < from.x + (to.x - from.x) * (point.y - from.y) / (to.y - from.y) { crossings += 1 }
  }

  crossings % 2 == 1
}

test "no fan gets out of a clump that he's flying through, or just touching" {
  clump = Clump { center: Spot(500, 300), radius: 38 }
  expect is_inside(shadow_of(clump, Vector(each(490.0, 462.0), 300.0)), Spot(900, 300))
}

type Offset = Int where -90 <= it <= 90
type Radius = Int where 10 <= it <= 60

test "a shadow covers just what the leaves hide" (across: Offset, down: Offset, radius: Radius) {
  throat = Spot(300, 200)
  clump = Clump { center: Spot(throat.x + across, throat.y + down), radius }
  shadow = shadow_of(clump, throat.vector())
  for x in 0..=width by 40 {
    for y in 0..=height by 30 {
      // The leaves are painted over the clump itself, and a point on an edge could go either way.
      spot = Spot(x, y)
      is_hidden = clump.blocks(throat, spot)
      nearby = [(-1, 0), (1, 0), (0, -1), (0, 1)].map(((dx, dy)) => Spot(x + dx, y + dy))
      is_on_edge = nearby.any(other => clump.blocks(throat, other) != is_hidden)
      if is_on_edge or clump.blocks(spot, spot) { continue }
      expect is_inside(shadow, spot) == is_hidden
    }
  }
}
