// A portrait's picture: the watcher, and beside that the flyer as the watcher saw him.
import browser
import math { pi, tau }
import ../hues { color_of }
import ../plane { Vector }
import ../portrait { Portrait }
import ../scene { Sight }
import ./audience
import ./birds { emerald, ink }
import ./brush { Pen, Rgb, rgb, shape }
import ./plants

const width = 112.0
const view_radius = 35.0

pub fn paint(pen: Pen, portrait: Portrait) {
  brush.placed(pen, Vector {}, 0.0, F64(pen.canvas.width) / width, () => {
    brush.placed(pen, Vector(74.0, 40.0), 0.0, 1.0, () => bubble(pen, portrait.seen))
    brush.placed(pen, Vector(19.0, 55.0), -0.3, 1.25, () => {
      birds.watcher(pen, portrait.role, audience.is_stirred(portrait))
    })
  })
}

fn bubble(pen: Pen, seen: Sight?) {
  brush.disc(pen, Vector {}, view_radius, "#3c6572")
  pen.clip()
  match seen {
    none => brush.label(pen, "· · ·", Vector {}, 18, "#a3bcbd")
    some(:black) => face(pen, rgb(0x0d0c14), 0.08)
    some(:leaves) => plants.foliage(pen, Vector {}, view_radius + 4.0)
    some(:color(hue)) => {
      brush.glow(pen, Vector(0.0, 8.0), 70.0, rgb(color_of(hue)), 1.0)
      face(pen, rgb(color_of(hue)), 0.45)
    }
  }

  brush.arc(pen, Vector {}, view_radius, 0.0, tau, 3.0, "#f7eedd88")
}

fn face(pen: Pen, throat: Rgb, shine: F64) {
  shape(pen, "M-10 14Q-30 12-44-14Q-20-8-8 6ZM10 14Q30 12 44-14Q20-8 8 6Z", "#d6f5ee77")
  brush.disc(pen, Vector(0.0, 30.0), 19.0, "#eaf3e2")
  for feather in 0..=10 {
    brush.leaf(pen, Vector(0.0, -3.0), pi * (0.05 + 0.09 * F64(feather)), 29.0, throat)
  }

  brush.disc(pen, Vector(0.0, 3.0), 16.0, throat.css())
  for scale in 0..=6 {
    center = Vector.polar(pi * (0.08 + 0.14 * F64(scale)), 16.0)
    brush.arc(pen, center, 2.4, 0.0, pi, 1.0, throat.toward(rgb(0xffffff), shine).css())
  }

  shape(pen, "M-16-2C-19-31 19-31 16-2Q0-8-16-2Z", emerald)
  shape(pen, "M-2.4-8Q0-11 2.4-8L0 8Z", ink)
  for x in [-8.5, 8.5] { birds.eye(pen, Vector(x, -11.0), 2.7) }
}
