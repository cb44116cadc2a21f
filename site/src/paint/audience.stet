// The watchers on their perches, each with a sign of what she wants or what he saw.
import browser
import math { pi, tau }
import ../garden { Bough, Watcher }
import ../hues { color_of }
import ../layout { facing_of }
import ../plane { Vector }
import ../portrait { Portrait, charm_to_win }
import ./birds
import ./brush { Pen, rgb }

const name_size = 14

pub fn paint(pen: Pen, watcher: Watcher, portrait: Portrait) {
  eye = watcher.perch.vector()
  facing = F64(facing_of(watcher))
  if portrait.seen is some(:color(hue)) and is_stirred(portrait) {
    brush.glow(pen, eye + Vector(0.0, 12.0), 80.0, rgb(color_of(hue)), 0.75)
  }

  brush.placed(pen, eye, 0.0, 1.15, () => {
    pen.scale(facing, 1)
    birds.watcher(pen, watcher.role, is_stirred(portrait))
  })

  badge(pen, eye + Vector(-38.0 * facing, -22.0), portrait)
}

// A name is on a solid plate, so that no flower shows through it.
pub fn paint_name(pen: Pen, watcher: Watcher, boughs: [Bough], zoom: F64) {
  half = Vector(brush.label_width(pen, watcher.name, name_size) / 2.0 + 4.0, 9.0)
  brush.placed(pen, plate_center(watcher, boughs, half * zoom), 0.0, zoom, () => {
    pen.fill_style = "#0a191e"
    pen.begin_path()
    pen.round_rect(-half.x, -half.y, 2.0 * half.x, 2.0 * half.y, 5.0)
    pen.fill()
    brush.label(pen, watcher.name, Vector {}, name_size, "#f7eedd")
  })
}

// The plate hangs below the perch, or goes in front of the bird if it would hide any leaves there.
fn plate_center(watcher: Watcher, boughs: [Bough], half: Vector) -> Vector {
  (eye, facing) = (watcher.perch.vector(), F64(facing_of(watcher)))
  below = eye + Vector(12.0 * facing, 63.0 + half.y)
  hides_leaves = boughs.any(bough => {
    apart = bough.center.vector() - below
    across = max(0.0, apart.x.abs() - half.x - F64(bough.sway))
    Vector(across, max(0.0, apart.y.abs() - half.y)).length() < F64(bough.radius)
  })

  if hides_leaves { eye + Vector((24.0 + half.x) * facing, 22.0) } else { below }
}

pub fn is_stirred(portrait: Portrait) -> Bool {
  if portrait.role == :rival { portrait.shows_color() } else { portrait.is_won() }
}

fn badge(pen: Pen, center: Vector, portrait: Portrait) {
  match portrait.role {
    :admirer(favorite) => {
      color = rgb(color_of(favorite)).css()
      charmed = F64(portrait.charm) / F64(charm_to_win)
      brush.disc(pen, center, 15.0, if portrait.is_won() { color[..] } else { "#0a191e" })
      birds.heart(pen, center, 9.0, if portrait.is_won() { "white" } else { color[..] })
      if charmed > 0.0 {
        brush.arc(pen, center, 15.0, -pi / 2.0, tau * charmed - pi / 2.0, 3.0, color)
      }
    }
    :rival => if portrait.shows_color() {
      brush.disc(pen, center, 15.0, "#d9342f")
      brush.label(pen, "!", center, 22, "white")
    }
  }
}
