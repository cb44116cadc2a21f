// Leaves grow in round clumps, which block the view.
import ./plane { Spot }

pub data Clump { center: Spot, radius: Int }

// Whether the straight line between two spots passes inside the clump.
pub fn Clump.blocks(self, from: Spot, to: Spot) -> Bool {
  (line_x, line_y) = (to.x - from.x, to.y - from.y)
  (center_x, center_y) = (@center.x - from.x, @center.y - from.y)
  length_squared = line_x * line_x + line_y * line_y

  // These place the center along the line and beside it. Both are multiplied by the line's length.
  along = center_x * line_x + center_y * line_y
  beside = center_x * line_y - center_y * line_x
  if along <= 0 { return @covers(from) }
  if along >= length_squared { return @covers(to) }
  beside * beside < @radius * @radius * length_squared
}

fn Clump.covers(self, spot: Spot) -> Bool {
  (x, y) = (spot.x - @center.x, spot.y - @center.y)
  x * x + y * y < @radius * @radius
}

// Whether the clump covers the point that's `part` over `whole` of the way along a line.
spec fn covers_part_way(clump: Clump, from: Spot, to: Spot, part: Int, whole: Int) -> Bool {
  x = (to.x - from.x) * part - (clump.center.x - from.x) * whole
  y = (to.y - from.y) * part - (clump.center.y - from.y) * whole
  x * x + y * y < clump.radius * clump.radius * whole * whole
}

// Nobody sees through leaves: a line is blocked if any point of it at all is inside the clump.
pub proof fn any_leaf_in_the_way_blocks(clump: Clump, from: Spot, to: Spot, part: Int, whole: Int) {
  require 0 <= part <= whole and whole > 0
  claim if covers_part_way(clump, from, to, part, whole) { clump.blocks(from, to) }

  (line_x, line_y) = (to.x - from.x, to.y - from.y)
  (center_x, center_y) = (clump.center.x - from.x, clump.center.y - from.y)
  a = line_x * line_x + line_y * line_y
  b = center_x * line_x + center_y * line_y
  c = center_x * center_x + center_y * center_y - clump.radius * clump.radius
  if covers_part_way(clump, from, to, part, whole) { parabola_dips(a, b, c, part, whole) }
}

// Leaves hide nothing else: if a line is blocked, one of its ends is inside the clump, or else the
// point between them that's nearest to the clump's center is.
pub proof fn only_a_leaf_in_the_way_blocks(clump: Clump, from: Spot, to: Spot) {
  spec line_x = to.x - from.x
  spec line_y = to.y - from.y
  spec part = (clump.center.x - from.x) * line_x + (clump.center.y - from.y) * line_y
  spec whole = line_x * line_x + line_y * line_y
  claim if clump.blocks(from, to) {
    covers_part_way(clump, from, to, 0, 1)
      or covers_part_way(clump, from, to, 1, 1)
      or (0 < part < whole and covers_part_way(clump, from, to, part, whole))
  }

  if clump.blocks(from, to) and 0 < part < whole {
    nearest_is_inside(
      line_x,
      line_y,
      clump.center.x - from.x,
      clump.center.y - from.y,
      clump.radius,
    )
  }
}

// If a line from the origin passes within the radius of a center, its nearest point is that close.
proof fn nearest_is_inside(line_x: Int, line_y: Int, center_x: Int, center_y: Int, radius: Int) {
  spec part = center_x * line_x + center_y * line_y
  spec whole = line_x * line_x + line_y * line_y
  spec beside = center_x * line_y - center_y * line_x
  spec x = line_x * part - center_x * whole
  spec y = line_y * part - center_y * whole

  require whole > 0 and beside * beside < radius * radius * whole

  claim x * x + y * y < radius * radius * whole * whole

  // The step from the center to that point is at right angles to the line.
  prove x == -beside * line_y and y == beside * line_x
}

// If at² - 2bt + c is negative for some t from 0 to 1, it's negative at its lowest point there.
proof fn parabola_dips(a: Int, b: Int, c: Int, part: Int, whole: Int) {
  require a >= 0 and 0 <= part <= whole and whole > 0
  require a * part * part - 2 * b * part * whole + c * whole * whole < 0
  claim if b <= 0 { c < 0 } else if b >= a { a - 2 * b + c < 0 } else { a * c < b * b }

  if b <= 0 {
    // The lowest point is at 0.
    prove c * whole * whole < 0
  } else if b >= a {
    // The lowest point is at 1, and this is how far above it the given point lies.
    prove (whole - part) * (2 * b * whole - a * (whole + part)) >= 0
  } else {
    // The lowest point is between the ends, and this completes the square.
    prove (a * part - b * whole) * (a * part - b * whole) >= 0
  }
}
