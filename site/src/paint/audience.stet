// The watchers on their perches, each with a sign of what she wants or what he saw.
import browser
import math { pi, tau }
import ../garden { Watcher }
import ../hues { color_of }
import ../plane { Vector, width }
import ../portrait { Portrait, charm_to_win }
import ./birds
import ./brush { Pen, rgb }

pub fn paint(pen: Pen, watcher: Watcher, portrait: Portrait) {
  eye = watcher.perch.vector()
  facing = if watcher.perch.x <= width / 2 { 1.0 } else { -1.0 }
  if portrait.seen is some(:color(hue)) and is_stirred(portrait) {
    brush.glow(pen, eye + Vector(0.0, 12.0), 80.0, rgb(color_of(hue)), 0.75)
  }

  brush.placed(pen, eye, 0.0, 1.15, () => {
    pen.scale(facing, 1)
    birds.watcher(pen, watcher.role, is_stirred(portrait))
  })

  badge(pen, eye + Vector(-38.0 * facing, -22.0), portrait)
  brush.label(pen, watcher.name, eye + Vector(12.0 * facing, 72.0), 14, "#f7eedd")
}

pub fn is_stirred(portrait: Portrait) -> Bool {
  if portrait.role == :rival { portrait.shows_color() } else { portrait.is_won() }
}

fn badge(pen: Pen, center: Vector, portrait: Portrait) {
  match portrait.role {
    :admirer(favorite) => {
      color = rgb(color_of(favorite)).css()
      charmed = F64(portrait.charm) / F64(charm_to_win)
      brush.disc(pen, center, 15.0, if portrait.is_won() { color[..] } else { "#0a191e" })
      birds.heart(pen, center, 9.0, if portrait.is_won() { "white" } else { color[..] })
      if charmed > 0.0 {
        brush.arc(pen, center, 15.0, -pi / 2.0, tau * charmed - pi / 2.0, 3.0, color)
      }
    }
    :rival => if portrait.shows_color() {
      brush.disc(pen, center, 15.0, "#d9342f")
      brush.label(pen, "!", center, 22, "white")
    }
  }
}
