// The distant hills and the flower bed. They're only a backdrop, so they're kept hazy or low, where
// nobody will take them for leaves that block the view.
import browser
import math { pi }
import random { Rng }
import ../garden { Garden }
import ../plane { Vector, height, width }
import ./brush { Pen, Rgb, rgb }

const petal_colors = [0xe58fb4, 0xf3d9c4, 0xa592e0, 0xf0a58a, 0xd46a94]

pub fn paint(pen: Pen, garden: Garden) {
  var rng = random.new(garden.name.bytes.sum(byte => Int(byte)))
  (haze, shade) = (rgb(garden.haze), rgb(0x0b2429))
  hill(pen, edit rng, 335.0, 0.0, haze.css(opacity: 0.35))
  hill(pen, edit rng, 392.0, 13.0, haze.css())
  hill(pen, edit rng, 462.0, 24.0, haze.toward(shade, 0.35).css())
  hill(pen, edit rng, 545.0, 36.0, haze.toward(shade, 0.65).css())
  hill(pen, edit rng, 625.0, 26.0, haze.toward(shade, 0.9).css())
  for x in 0..width by 24 {
    root = Vector(F64(x + rng.below(20)), F64(height))
    petals =
      rgb(petal_colors[rng.below(petal_colors.size)]).toward(rgb(0x1a414b), 0.55 * rng.float())
    if rng.chance(0.55) {
      foxglove(pen, edit rng, root, petals)
    } else {
      daisy(pen, edit rng, root, petals)
    }
  }

  for x in 0..width by 9 {
    color = rgb(0x0b2226).toward(rgb(0x1f5544), rng.float())
    root = Vector(F64(x), F64(height) + 8.0)
    brush.leaf(pen, root, -pi / 2.0 + 0.5 * rng.normal(), 22.0 + 22.0 * rng.float(), color)
  }
}

fn hill(pen: Pen, edit rng: Rng, level: F64, tree_size: F64, color: Str) {
  phase = 10.0 * rng.float()
  pen.begin_path()
  pen.move_to(0, height)
  for x in 0..=width by 10 { pen.line_to(x, level + ridge(x, phase)) }
  pen.line_to(width, height)
  pen.fill_style = color
  pen.fill()
  for x in 0..=width by 14 {
    radius = tree_size * (0.3 + 0.7 * rng.float())
    is_cypress = rng.chance(0.07)
    (across, up) = if is_cypress { (radius * 0.55, radius * 2.6) } else { (radius, radius) }
    pen.begin_path()
    pen.ellipse(x, level + ridge(x, phase), across, up, 0, 0, 2.0 * pi)
    pen.fill()
  }
}

fn ridge(x: Int, phase: F64) -> F64 {
  24.0 * (F64(x) / 170.0 + phase).sin() + 9.0 * (F64(x) / 61.0 + 2.0 * phase).sin()
}

// Returns where the stem ends.
fn stem(pen: Pen, edit rng: Rng, root: Vector, length: F64) -> Vector {
  tip = root + Vector(9.0 * rng.normal(), -length * (0.6 + 0.4 * rng.float()))
  brush.line(pen, root, tip, 2.0, "#275c4b")
  tip
}

fn foxglove(pen: Pen, edit rng: Rng, root: Vector, petals: Rgb) {
  tip = stem(pen, edit rng, root, 105.0)
  for bell in reverse 0..14 {
    down = F64(bell) / 14.0
    droop = if bell % 2 == 0 { 0.6 } else { pi - 0.6 }
    brush.placed(pen, tip + (root - tip) * (0.55 * down), droop, 0.4 + 0.7 * down, () => {
      brush.shape(pen, "M0 0C3-4 8-3 12-5C14-2 14 2 12 5C8 3 3 4 0 0", petals.css())
      brush.shape(pen, "M12-4C10-2 10 2 12 4C13 2 13-2 12-4", "#3a103a55")
    })
  }
}

fn daisy(pen: Pen, edit rng: Rng, root: Vector, petals: Rgb) {
  tip = stem(pen, edit rng, root, 66.0)
  for petal in 0..7 {
    brush.leaf(pen, tip, 2.0 * pi * F64(petal) / 7.0 + tip.x, 11.0, petals)
  }

  brush.disc(pen, tip, 2.6, "#e9c46a")
}
