// The color of a spread throat, as it looks from any direction.
//
// The feathers act as a slightly rough mirror, which throws the sunlight out in a narrow fan. As
// with any thin film, the light is bluer the more glancing its path.
import ./angles { Bearing, bearing, degree, right_angle, turn }

pub type Hue = red | orange | gold | green | blue | violet

// How far the fan reaches to each side of the sun's mirror image.
pub const fan_half_width = 18 * degree

// The directions, from the bird, in which the sun lies and his feathers face.
pub data Lighting { sun: Bearing, feathers: Bearing }

// The middle of the fan, which is where a mirror would send the sunlight.
pub fn Lighting.reflection(self) -> Bearing {
  claim turn(@feathers, result) == turn(@sun, @feathers)

  bearing(2 * @feathers - @sun)
}

// Returns none if the throat looks black from that direction.
pub fn Lighting.hue_toward(self, perch: Bearing) -> Hue? {
  // There's color just where the sun and the perch are both in front, and the perch is in the fan.
  claim (result is not none)
    == (turn(@feathers, @sun).abs() < 90 * degree
      and turn(@feathers, perch).abs() < 90 * degree
      and turn(@reflection(), perch).abs() < 18 * degree)

  // Red ends at a slant of 7°, and each hue after it is 11° wide, apart from violet.
  spec slant = turn(@feathers, perch).abs() - turn(@feathers, @sun).abs() / 3
  claim if result is some(hue) {
    (hue == :red or slant >= 7 * degree + 11 * degree * (Int(hue) - 1))
      and (hue == :violet or slant < 7 * degree + 11 * degree * Int(hue))
  }

  arriving = turn(@sun, @feathers)
  leaving = turn(@feathers, perch)
  if arriving.abs() >= right_angle or leaving.abs() >= right_angle { return none }
  if (leaving - arriving).abs() >= fan_half_width { return none }
  hue_at((leaving.abs() - arriving.abs() / 3) / degree)
}

// The slant grows across the fan, which spreads the hues out. It also grows as the whole fan swings
// away from the sun, which shifts them.
table hue_at(slant_in_degrees: Int) -> Hue {
  ..=6    => :red
  7..=17  => :orange
  18..=28 => :gold
  29..=39 => :green
  40..=50 => :blue
  else    => :violet
}

// Turning the sun, the feathers and the perch together changes nothing.
pub proof fn only_the_angles_between_matter(lighting: Lighting, perch: Bearing, spin: Bearing) {
  claim lighting.hue_toward(perch)
    == Lighting {
      sun: bearing(lighting.sun + spin),
      feathers: bearing(lighting.feathers + spin),
    }.hue_toward(bearing(perch + spin))
}
