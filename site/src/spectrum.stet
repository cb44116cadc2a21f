// The fan as bands of color. It's read off the same rule that the watchers see by, so the fan
// that's drawn is the fan that counts.
import ./angles { bearing }
import ./optics { Hue, Lighting, fan_half_width }

// It covers the angles in `from..to`, which may run past either end of the bearings.
pub data Band { hue: Hue, from: Int, to: Int }

pub fn bands(lighting: Lighting) -> List<Band> {
  var found = List<Band>()
  middle = lighting.reflection()
  for angle in middle - fan_half_width..=middle + fan_half_width {
    hue = lighting.hue_toward(bearing(angle)) else continue
    if found.last()?.hue == hue {
      found[found.size - 1].to = angle + 1
    } else {
      found.push(Band { hue, from: angle, to: angle + 1 })
    }
  }

  found
}
