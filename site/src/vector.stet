// Points and offsets in the picture, where y grows downward.
import math { tau }
import ./grid { Square }

pub data Vector { x: F64, y: F64 }

pub fn Vector.new(x: F64, y: F64) -> Vector { Vector { x, y } }

// The middle of a square, in a picture whose unit is one square.
pub fn middle_of(square: Square) -> Vector { Vector(F64(square.x), F64(square.y)) }

// A unit vector for a bearing, which is counted in eighths of a turn clockwise from north.
pub fn along(bearing: F64) -> Vector {
  angle = bearing * tau / 8.0
  Vector(angle.sin(), -angle.cos())
}

pub fn Vector.bearing(self) -> F64 { (@x.atan2(-@y) * 8.0 / tau).floor_mod(8.0) }

pub fn Vector.plus(self, other: Vector) -> Vector { Vector(@x + other.x, @y + other.y) }

pub fn Vector.minus(self, other: Vector) -> Vector { Vector(@x - other.x, @y - other.y) }

pub fn Vector.times(self, factor: F64) -> Vector { Vector(@x * factor, @y * factor) }

pub fn Vector.dot(self, other: Vector) -> F64 { @x * other.x + @y * other.y }

pub fn Vector.length(self) -> F64 { @x.hypot(@y) }

expect along(2.0).minus(Vector(1.0, 0.0)).length() < 1e-9
expect (Vector(-3.0, -3.0).bearing() - 7.0).abs() < 1e-9
