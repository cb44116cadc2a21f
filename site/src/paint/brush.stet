// Small strokes that all the paintings share.
import browser
import math { tau }
import ../plane { Vector }

pub type Pen = CanvasRenderingContext2D

pub data Rgb { red: F64, green: F64, blue: F64 }
pub Rgb is vector

// Takes a color as it's written in CSS, such as 0xff8800.
pub fn rgb(code: Int) -> Rgb {
  Rgb { red: F64(code >> 16), green: F64((code >> 8) & 255), blue: F64(code & 255) }
}

pub fn Rgb.toward(self, other: Rgb, amount: F64) -> Rgb { self + (other - self) * amount }

pub fn Rgb.css(self, opacity: F64 = 1.0) -> Text {
  "rgb({@red.to_fixed(0)} {@green.to_fixed(0)} {@blue.to_fixed(0)} / {opacity.to_fixed(3)})"
}

pub fn disc(pen: Pen, center: Vector, radius: F64, color: Str) {
  pen.fill_style = color
  pen.begin_path()
  pen.arc(center.x, center.y, radius, 0, tau)
  pen.fill()
}

pub fn arc(pen: Pen, center: Vector, radius: F64, from: F64, to: F64, width: F64, color: Str) {
  pen.begin_path()
  pen.arc(center.x, center.y, radius, from, to)
  stroke(pen, width, color)
}

pub fn curve(pen: Pen, from: Vector, bend: Vector, to: Vector, width: F64, color: Str) {
  pen.begin_path()
  pen.move_to(from.x, from.y)
  pen.quadratic_curve_to(bend.x, bend.y, to.x, to.y)
  stroke(pen, width, color)
}

pub fn line(pen: Pen, from: Vector, to: Vector, width: F64, color: Str) {
  curve(pen, from, (from + to) / 2.0, to, width, color)
}

pub fn stroke(pen: Pen, width: F64, color: Str) {
  pen.line_cap = :round
  pen.line_width = width
  pen.stroke_style = color
  pen.stroke()
}

pub fn glow(pen: Pen, center: Vector, radius: F64, color: Rgb, opacity: F64) {
  fade = pen.create_radial_gradient(center.x, center.y, 0, center.x, center.y, radius)
  fade.add_color_stop(0, color.css(opacity: opacity))
  fade.add_color_stop(0.35, color.css(opacity: opacity * 0.35))
  fade.add_color_stop(1, color.css(opacity: 0.0))
  pen.fill_style = fade
  pen.fill_rect(center.x - radius, center.y - radius, 2.0 * radius, 2.0 * radius)
}

// Fills an outline that's written as an SVG path.
pub fn shape(pen: Pen, outline: Str, color: Str) {
  pen.fill_style = color
  pen.fill(Path2D(outline))
}

// Paints with the origin moved, turned and scaled, and then puts the pen back as it was.
pub fn placed(pen: Pen, origin: Vector, radians: F64, size: F64, paint: fn()) {
  pen.save()
  pen.translate(origin.x, origin.y)
  pen.rotate(radians)
  pen.scale(size, size)
  paint()
  pen.restore()
}

pub fn leaf(pen: Pen, stalk: Vector, radians: F64, length: F64, color: Rgb) {
  placed(pen, stalk, radians, length / 20.0, () => {
    shape(pen, "M0 0C4-7 14-6 20 0C14 6 4 7 0 0", color.css())
    shape(pen, "M0 0L20 0C14 6 4 7 0 0", "#00141e26")
  })
}

fn set_font(pen: Pen, size: Int) { pen.font = "600 {size}px system-ui, sans-serif" }

pub fn label_width(pen: Pen, words: Str, size: Int) -> F64 {
  set_font(pen, size)
  pen.measure_text(words).width
}

// The dark edge keeps the words readable on sky and leaves alike.
pub fn label(pen: Pen, words: Str, center: Vector, size: Int, color: Str) {
  set_font(pen, size)
  pen.text_align = :center
  pen.text_baseline = :middle
  pen.line_join = :round
  pen.line_width = 4
  pen.stroke_style = "#0a191e99"
  pen.stroke_text(words, center.x, center.y)
  pen.fill_style = color
  pen.fill_text(words, center.x, center.y)
}
