// The perches, and the leaves that block the view.
import browser
import math { tau }
import ../garden { Bough }
import ../layout
import ../leaves { Clump }
import ../plane { Spot, Vector, height }
import ./brush { Pen, rgb }

const bark = "#7a5a48"
const vine = "#4f8a4c"

pub fn perch(pen: Pen, eye: Spot) {
  feet = eye.vector() + Vector(0.0, 46.0)
  match layout.support_of(eye) {
    :stake => stake(pen, feet)
    :branch(edge) => branch(pen, feet, F64(edge))
    :swing => swing(pen, feet)
  }
}

fn stake(pen: Pen, feet: Vector) {
  root = Vector(feet.x + 16.0, F64(height))
  brush.curve(pen, root, feet + Vector(26.0, 30.0), feet + Vector(16.0, 0.0), 4.0, bark)
  brush.line(pen, feet + Vector(-26.0, -1.0), feet + Vector(28.0, 1.0), 4.0, bark)
}

fn branch(pen: Pen, feet: Vector, edge: F64) {
  inward = (feet.x - edge).sign()
  fork = feet - Vector(40.0 * inward, 0.0)
  brush.curve(
    pen,
    Vector(edge, feet.y + 34.0),
    Vector((edge + fork.x) / 2.0, feet.y),
    fork,
    6.0,
    bark,
  )
  tips = [feet + Vector(44.0 * inward, -6.0), fork + Vector(16.0 * inward, 22.0)]
  for tip in tips {
    brush.curve(pen, fork, (fork + tip) / 2.0 + Vector(0.0, 4.0), tip, 3.5, bark)
    blossom(pen, tip)
  }
}

fn swing(pen: Pen, feet: Vector) {
  brush.line(pen, Vector(feet.x, 0.0), feet - Vector(0.0, 76.0), 1.0, "#f7eedd66")
  brush.arc(pen, feet - Vector(0.0, 38.0), 38.0, 0.0, tau, 2.5, "#b08a5c")
}

fn blossom(pen: Pen, center: Vector) {
  for petal in 0..5 {
    brush.disc(pen, center + Vector.polar(tau * F64(petal) / 5.0, 4.2), 3.4, "#f6cfdc")
  }

  brush.disc(pen, center, 2.0, "#d46a94")
}

// The leaves fill the clump's circle, so what looks hidden is hidden.
pub fn bough(pen: Pen, at_rest: Bough, clump: Clump) {
  center = clump.center.vector()
  root = layout.root_of(at_rest).vector()
  brush.curve(pen, root, Vector(root.x - 14.0, (root.y + center.y) / 2.0), center, 2.5, vine)
  foliage(pen, center, F64(clump.radius))
}

pub fn foliage(pen: Pen, center: Vector, radius: F64) {
  golden_angle = 2.39996
  count = 36
  brush.disc(pen, center, radius, "#1d5a34")
  for i in reverse 0..count {
    outward = (F64(i) / F64(count)).sqrt()
    radians = golden_angle * F64(i)
    color = rgb(0x9fd662).toward(rgb(0x2f8a47), 0.75 * outward + 0.25 * radians.sin())
    stalk = center + Vector.polar(radians, 0.58 * radius * outward)
    brush.leaf(pen, stalk, radians + 0.3, 0.55 * radius, color)
  }
}
