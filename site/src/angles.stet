// Angles are whole tenths of a degree, so that the rules about them are exact and can be proved.

pub const degree = 10
pub const right_angle = 90 * degree
pub const half_turn = 180 * degree
pub const full_turn = 360 * degree

// A direction on the screen, measured clockwise from the right.
pub type Bearing = Int where 0 <= it < full_turn

// The angle from one bearing to another, which is positive if it's clockwise.
pub type Turn = Int where -half_turn <= it < half_turn

pub fn bearing(angle: Int) -> Bearing { angle.floor_mod(full_turn) }

// Goes the shorter way around.
pub fn turn(from: Bearing, to: Bearing) -> Turn {
  claim (from + result).floor_mod(full_turn) == to

  (to - from + half_turn).floor_mod(full_turn) - half_turn
}

pub fn to_radians(angle: Int) -> F64 { (F64(angle) / F64(degree)).to_radians() }

pub fn from_radians(radians: F64) -> Bearing {
  bearing((radians.to_degrees() * F64(degree)).round().to_int_clamped())
}
