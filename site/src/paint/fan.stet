// The fan of color, and the ghost of it that the player aims by.
import browser
import ../angles { to_radians }
import ../day { Day }
import ../hues { color_of }
import ../leaves { Clump }
import ../plane { Vector, height, width }
import ../scene { Scene }
import ../spectrum { Band }
import ./birds
import ./brush { Pen, rgb }

// This is past the edge of the picture, from anywhere in it.
const reach = 1200.0

pub fn paint(pen: Pen, scene: Scene, bands: [Band], is_flaring: Bool) {
  if bands.is_empty() { return }
  throat = scene.bird.position
  sunbeam(pen, scene.sun, throat, if is_flaring { 0.5 } else { 0.12 })
  pen.save()
  for clump in scene.clumps { mask_shadow(pen, throat, clump) }
  for band in bands {
    if is_flaring { blaze(pen, throat, band) } else { wedge(pen, throat, band, 0.3) }
  }

  pen.restore()
  if is_flaring { brush.glow(pen, throat, 90.0, rgb(0xffffff), 0.85) }
}

fn sunbeam(pen: Pen, sun: Vector, throat: Vector, opacity: F64) {
  path = sun - throat
  brush.placed(pen, throat, path.radians(), 1.0, () => {
    brush.shape(pen, "M0-1L{path.length()}-9v18L0 1Z", rgb(0xfffdf0).css(opacity: opacity))
  })
}

// Keeps the pen out of the space behind a clump.
fn mask_shadow(pen: Pen, throat: Vector, clump: Clump) {
  pen.begin_path()
  for corner in shadow_of(clump, throat) { pen.line_to(corner.x, corner.y) }
  pen.close_path()
  pen.rect(0, 0, width, height)
  pen.clip(fill_rule: :evenodd)
}

// The corners of the space that a clump hides from his throat.
fn shadow_of(clump: Clump, throat: Vector) -> List<Vector> {
  // From inside, it hides everything.
  if clump.blocks(throat.spot(), throat.spot()) {
    return [(-1.0, -1.0), (1.0, -1.0), (1.0, 1.0), (-1.0, 1.0)].map(
      ((x, y)) => throat + Vector(x, y) * reach
    )
  }

  offset = clump.center.vector() - throat
  spread = min(F64(clump.radius) / offset.length(), 1.0).asin()
  near = offset.length() * spread.cos()
  far = 10.0 * reach
  [(-spread, near), (-spread, far), (0.0, far), (spread, far), (spread, near)].map(
    ((side, distance)) => throat + Vector.polar(offset.radians() + side, distance)
  )
}

fn wedge(pen: Pen, throat: Vector, band: Band, opacity: F64) {
  color = rgb(color_of(band.hue))
  fade = pen.create_radial_gradient(throat.x, throat.y, 0, throat.x, throat.y, reach)
  fade.add_color_stop(0, color.toward(rgb(0xffffff), 0.7).css(opacity: opacity))
  fade.add_color_stop(0.14, color.css(opacity: opacity))
  fade.add_color_stop(0.7, color.css(opacity: opacity * opacity * 0.45))
  pen.fill_style = fade
  pen.begin_path()
  pen.move_to(throat.x, throat.y)
  pen.arc(throat.x, throat.y, reach, to_radians(band.from), to_radians(band.to))
  pen.fill()
}

// The glints keep their bearings while the fan sweeps through them, which makes it shimmer.
fn blaze(pen: Pen, throat: Vector, band: Band) {
  wedge(pen, throat, band, 1.0)
  for angle in band.from..band.to {
    if angle % 14 != 0 { continue }
    luck = (F64(angle) * 12.9898).sin().abs()
    brush.placed(pen, throat, to_radians(angle), 0.3 + luck, () => {
      brush.shape(pen, "M0 0L140-1L520 0L140 1Z", "#ffffff38")
    })
  }
}

// Each admirer's heart rides her own band, as far out as she is, so it meets her when that band
// does.
pub fn hearts(pen: Pen, day: Day, scene: Scene, bands: [Band], zoom: F64) {
  throat = scene.bird.position
  for i, watcher in day.garden.watchers {
    if day.portraits[i].is_won() or scene.sight_from(watcher.perch) == :leaves { continue }
    distance = (watcher.perch.vector() - throat).length()
    for band in bands {
      if watcher.role != :admirer(band.hue) { continue }
      color = rgb(color_of(band.hue)).css()
      (from, to) = (to_radians(band.from), to_radians(band.to))
      middle = throat + Vector.polar((from + to) / 2.0, distance)
      brush.arc(pen, throat, distance, from, to, 7.0, "#0a191ecc")
      birds.heart(pen, middle, 12.5 * zoom, "#0a191ecc")
      brush.arc(pen, throat, distance, from, to, 3.5, color)
      birds.heart(pen, middle, 9.5 * zoom, color)
    }
  }
}
