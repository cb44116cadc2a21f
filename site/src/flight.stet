// The loop that he flies by himself, once for each dive.
import ./plane { Spot, Vector }

// The garden's time is counted in beats, and every dive lasts this many.
pub const beats_per_dive = 7680

// The loop is a smooth curve that's drawn toward each guide in turn, and spends as long on each. So
// he's fast where the guides are far apart, and slow where they're close.
pub data Flight { guides: List<Spot> } where guides.size >= 4

// The velocity is in units for a whole dive.
pub data Pose { position: Vector, velocity: Vector }

pub fn Flight.pose_at(self, beat: Int) -> Pose {
  progress = beat.floor_mod(beats_per_dive) * @guides.size
  index = progress / beats_per_dive
  t = F64(progress % beats_per_dive) / F64(beats_per_dive)
  (a, b, c, d) = (@guide(index - 1), @guide(index), @guide(index + 1), @guide(index + 2))

  // These are the terms of a cubic B-spline, whose heading never jerks.
  constant = (a + b * 4.0 + c) / 6.0
  linear = (c - a) / 2.0
  square = (a - b * 2.0 + c) / 2.0
  cube = (d - a + (b - c) * 3.0) / 6.0
  Pose {
    position: constant + (linear + (square + cube * t) * t) * t,
    velocity: (linear + (square * 2.0 + cube * (3.0 * t)) * t) * F64(@guides.size),
  }
}

fn Flight.guide(self, index: Int) -> Vector { @guides[index.floor_mod(@guides.size)].vector() }
