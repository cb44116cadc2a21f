// The birds. Each is outlined facing right, around its throat if it's flying or its eye if it's
// perched.
import browser
import math { pi }
import ../flight { Pose }
import ../garden { Role }
import ../hues { color_of }
import ../optics { Hue }
import ../plane { Vector }
import ./brush { Pen, rgb, shape }

pub const ink = "#0d0c14"
pub const emerald = "#23a877"

data Plumage { back: Text, wing: Text, breast: Text }

const admirer_plumage = Plumage { back: "#8cbf7f", wing: "#4c7a62", breast: "#f7eedd" }
const rival_plumage = Plumage { back: "#d9682f", wing: "#6e3222", breast: "#f2c08f" }

// The hues are those of the fan that he's throwing, which is empty with the sun behind him.
pub fn flyer(pen: Pen, pose: Pose, beat: Int, is_flaring: Bool, hues: [Hue]) {
  heading = pose.velocity.radians()
  brush.placed(pen, pose.position, heading, 1.15, () => {
    // He rolls over as he passes the vertical, so that he's never upside down.
    pen.scale(1, (heading.cos().abs() * 3.0 + 0.6).clamp(0.6, 1.0).copysign(heading.cos()))
    flap = F64(beat) / 13.0
    wing(pen, flap + 2.0, "#d6f5ee44")
    shape(pen, "M-36 2L-64-1L-54 6L-62 14L-36 10Z", "#14614f")
    shape(pen, "M-2-12C-16-14-30-6-46 6C-32 19-8 18 4 2Z", "#eaf3e2")
    shape(pen, "M7-6C6-17-10-18-14-10C-26-8-36-2-47 7C-30 9-18 4-10 0Z", emerald)
    shape(pen, "M5-9Q20-8 33-4Q19-5 5-4Z", ink)
    if is_flaring {
      ruff(pen, hues)
    } else {
      shape(pen, "M7-5C7 4 0 11-12 12C-8 6-10 1-11-2Z", ink)
    }

    eye(pen, Vector(-1.0, -8.0), 1.9)
    wing(pen, flap + 1.0, "#d6f5ee55")
    wing(pen, flap, "#c8f0e4b0")
  })
}

fn wing(pen: Pen, flap: F64, color: Str) {
  brush.placed(pen, Vector(-18.0, -5.0), -0.65 + 0.65 * flap.sin(), 1.0, () => {
    shape(pen, "M4 0C9-14 4-34-4-46C-12-32-12-12-5 1Z", color)
  })
}

fn ruff(pen: Pen, hues: [Hue]) {
  count = 9
  for i in 0..count {
    color = if hues.is_empty() { 0x0d0c14 } else { color_of(hues[i * hues.size / count]) }
    brush.leaf(pen, Vector(-2.0, -1.0), 0.8 * pi * F64(i) / F64(count), 17.0 + F64(i), rgb(color))
  }
}

pub fn eye(pen: Pen, center: Vector, radius: F64) {
  brush.disc(pen, center, radius, ink)
  brush.disc(pen, center + Vector(0.3, -0.35) * radius, radius * 0.35, "white")
}

// An admirer is stirred once she's won, and a rival while he's alarmed.
pub fn watcher(pen: Pen, role: Role, is_stirred: Bool) {
  plumage = if role == :rival { rival_plumage } else { admirer_plumage }
  shape(pen, "M-20 26L-33 54L-26 51L-22 55L-11 32Z", plumage.wing)
  shape(pen, "M-8 33h1.5v7h-1.5ZM-3 32h1.5v8h-1.5Z", ink)
  shape(pen, "M8 1C6 8 12 14 9 24C6 35-10 39-21 33L-10 0Z", plumage.breast)
  shape(pen, "M8 1C9-12-13-14-14 2C-20 10-24 22-22 35C-12 30-5 18-6 7Q2 6 8 1Z", plumage.back)
  shape(pen, "M7-2Q20-4 32-3Q20-1 7 2Z", ink)
  if role == :rival {
    shape(pen, "M8 1C8 7 10 10 9 14L5 12L2 17L-1 13L-7 16L-6 6Q2 6 8 1Z", "#3d1220")
    shape(pen, "M-12-3L-21-9L-12-8L-16-16L-7-10L-7-17L0-8Z", plumage.back)
    brush.line(pen, Vector(-4.0, -5.0), Vector(4.0, -2.0), 1.7, ink)
  }

  lift = if is_stirred and role == :rival { 1.7 } else { 0.0 }
  brush.placed(pen, Vector(-10.0, 10.0), lift, 1.0, () => {
    shape(pen, "M0 0C7 10-2 26-21 35C-16 20-11 3 0 0", plumage.wing)
  })

  if is_stirred and role != :rival {
    brush.arc(pen, Vector(0.0, 0.5), 2.6, pi, 2.0 * pi, 1.4, ink)
    brush.disc(pen, Vector(-1.0, 5.5), 2.8, "#ff8fa8")
  } else {
    eye(pen, Vector {}, 2.3)
  }
}

pub fn heart(pen: Pen, center: Vector, size: F64, color: Str) {
  brush.placed(pen, center, 0.0, size / 10.0, () => {
    shape(pen, "M0 9C-16-1-8-14 0-5C8-14 16-1 0 9", color)
  })
}
