// Puts the whole picture together, from back to front.
import browser
import ../day { Day }
import ../flight { Flight, beats_per_dive }
import ../plane { height, width }
import ../spectrum
import ./audience
import ./birds
import ./brush { Pen }
import ./effects { Effects }
import ./fan
import ./plants
import ./scenery
import ./sky

// In a garden that's fewer pixels across than this, the names and the aiming hearts stop shrinking.
const readable_width = 720.0

// Any larger, and a name would run off the edge. That's reached at 288 pixels.
const most_zoom = 2.5

// What never moves is painted once for each garden, on a canvas of its own.
pub fn paint_backdrop(pen: Pen, day: Day) {
  fit(pen)
  pen.clear_rect(0, 0, width, height)
  scenery.paint(pen, day.garden)
  for beat in 0..beats_per_dive by 64 {
    brush.disc(pen, day.garden.flight.pose_at(beat).position, 1.3, "#ffffff55")
  }
}

pub fn paint(pen: Pen, backdrop: HTMLCanvasElement, day: Day, effects: Effects) {
  fit(pen)
  sky.paint(pen, day.garden.hour_at(day.beat))
  pen.draw_image(backdrop, 0, 0, width, height)
  scene = day.scene()
  bands = spectrum.bands(scene.lighting())
  effects.paint_hush(pen)
  trail(pen, day.garden.flight, day.beat)
  fan.paint(pen, scene, bands, day.is_flaring)
  sky.paint_sun(pen, scene.sun)
  for i, bough in day.garden.boughs { plants.bough(pen, bough, scene.clumps[i]) }
  for watcher in day.garden.watchers { plants.perch(pen, watcher.perch) }
  zoom = (readable_width / F64(pen.canvas.client_width)).clamp(1.0, most_zoom)

  // A heart passes over a name, except at dawn, where it would hide it for as long as the day
  // waited.
  if day.beat == 0 { fan.hearts(pen, day, scene, bands, zoom) }
  for watcher in day.garden.watchers { audience.paint_name(pen, watcher, day.garden.boughs, zoom) }
  if day.beat > 0 { fan.hearts(pen, day, scene, bands, zoom) }
  for i, watcher in day.garden.watchers { audience.paint(pen, watcher, day.portraits[i]) }
  birds.flyer(pen, scene.bird, day.beat, day.is_flaring, bands.map(band => band.hue))
  effects.paint_bursts(pen)
}

fn trail(pen: Pen, flight: Flight, beat: Int) {
  for age in 0..30 {
    fresh = 1.0 - F64(age) / 30.0
    from = flight.pose_at(beat - 32 * age).position
    to = flight.pose_at(beat - 32 * age - 20).position
    brush.line(pen, from, to, 4.0 * fresh, brush.rgb(0xe8fff6).css(opacity: 0.4 * fresh))
  }
}

fn fit(pen: Pen) {
  scale = F64(pen.canvas.width) / F64(width)
  pen.set_transform(scale, 0, 0, scale, 0, 0)
}
