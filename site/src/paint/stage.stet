// Puts the whole picture together, from back to front.
import browser
import ../day { Day }
import ../plane { height, width }
import ./brush { Pen }
import ./scenery
import ./sky

// What never moves is painted once for each garden, on a canvas of its own.
pub fn paint_backdrop(pen: Pen, day: Day) {
  fit(pen)
  pen.clear_rect(0, 0, width, height)
  scenery.paint(pen, day.garden)
}

pub fn paint(pen: Pen, backdrop: HTMLCanvasElement, day: Day) {
  fit(pen)
  sky.paint(pen, day.garden.hour_at(day.beat))
  pen.draw_image(backdrop, 0, 0, width, height)
}

fn fit(pen: Pen) {
  scale = F64(pen.canvas.width) / F64(width)
  pen.set_transform(scale, 0, 0, scale, 0, 0)
}
