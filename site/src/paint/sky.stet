// The sky, whose colors follow the hour.
import browser
import ../garden { sun_at }
import ../plane { Vector, height, width }
import ./brush { Pen, Rgb, rgb }

const cloud = "M-90 0C-80-14-56-16-44-12C-38-34 0-38 12-20C26-30 52-24 56-10C72-14 88-8 94 0Z"

// Each has its place at dawn, and its size.
const clouds = [(120.0, 95.0, 1.1), (400.0, 185.0, 0.7), (610.0, 90.0, 0.85), (780.0, 215.0, 1.2)]

fn by_hour(hour: F64, dawn: Int, noon: Int, dusk: Int) -> Rgb {
  from_noon = 2.0 * hour - 1.0
  rgb(noon).toward(rgb(if from_noon < 0.0 { dawn } else { dusk }), from_noon * from_noon)
}

pub fn paint(pen: Pen, hour: F64) {
  air = pen.create_linear_gradient(0, 0, 0, 400)
  air.add_color_stop(0, by_hour(hour, 0x2f4384, 0x2272ad, 0x2a2260).css())
  air.add_color_stop(0.55, by_hour(hour, 0xb07fa6, 0x6db6cf, 0xb4527e).css())
  air.add_color_stop(1, by_hour(hour, 0xffc996, 0xd6eed8, 0xffa257).css())
  pen.fill_style = air
  pen.fill_rect(0, 0, width, height)

  light = by_hour(hour, 0xffd9a8, 0xfffbe0, 0xffb877)
  for (x, y, size) in clouds {
    drifted = Vector(x + 110.0 * hour * size, y)
    brush.placed(pen, drifted, 0.0, size, () => brush.shape(pen, cloud, light.css(opacity: 0.17)))
  }

  sun = sun_at(hour)
  brush.glow(pen, sun, 260.0, light, 0.6)
  brush.disc(pen, sun, 36.0, light.css(opacity: 0.35))
}

// This goes on later than the sky, so that nothing dims or tints it.
pub fn paint_sun(pen: Pen, sun: Vector) {
  brush.glow(pen, sun, 80.0, rgb(0xfffdf0), 0.9)
  brush.disc(pen, sun, 26.0, "#fffdf0")
}
