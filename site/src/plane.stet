// The garden is a flat picture, with y pointing down.
import ./angles { Bearing }

pub const width = 1000
pub const height = 660

// The rules about leaves use whole coordinates, which are exact.
pub data Spot { x: Int, y: Int }

// Flight and drawing need fractions.
pub data Vector { x: F64 = 0.0, y: F64 = 0.0 }
pub Vector is vector

pub fn Spot.new(x: Int, y: Int) -> Spot { Spot { x, y } }

pub fn Spot.vector(self) -> Vector { Vector(F64(@x), F64(@y)) }

pub fn Vector.new(x: F64, y: F64) -> Vector { Vector { x, y } }

pub fn Vector.polar(radians: F64, length: F64) -> Vector {
  Vector(radians.cos(), radians.sin()) * length
}

pub fn Vector.length(self) -> F64 { (@x * @x + @y * @y).sqrt() }

pub fn Vector.radians(self) -> F64 { @y.atan2(@x) }

pub fn Vector.bearing(self) -> Bearing { angles.from_radians(@radians()) }

pub fn Vector.spot(self) -> Spot {
  claim if @x.abs() <= 1e6 and @y.abs() <= 1e6 {
    (F64(result.x) - @x).abs() <= 0.501 and (F64(result.y) - @y).abs() <= 0.501
  }

  Spot(@x.round().to_int_clamped(), @y.round().to_int_clamped())
}
