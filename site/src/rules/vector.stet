// Arrows on the kiln's floor, for the parts of the game that needn't be exact.
import ./geometry { Point, kiln_radius }

pub data Vector { x: F64, y: F64 }

pub fn of(point: Point) -> Vector { Vector { x: F64(point.x), y: F64(point.y) } }

pub fn toward(angle: F64) -> Vector { Vector { x: angle.cos(), y: angle.sin() } }

pub fn between(from: Point, to: Point) -> Vector {
  Vector { x: F64(to.x - from.x), y: F64(to.y - from.y) }
}

pub fn Vector.plus(self, other: Vector) -> Vector { Vector { x: @x + other.x, y: @y + other.y } }

pub fn Vector.times(self, factor: F64) -> Vector { Vector { x: @x * factor, y: @y * factor } }

pub fn Vector.dot(self, other: Vector) -> F64 { @x * other.x + @y * other.y }

pub fn Vector.length(self) -> F64 { @dot(self).sqrt() }

// An arrow of no length stays as it is.
pub fn Vector.unit(self) -> Vector {
  length = @length()
  if length == 0.0 { self } else { @times(1.0 / length) }
}

pub fn Vector.nearest_point(self) -> Point {
  Point {
    x: @x.round().to_int_clamped(-kiln_radius, kiln_radius),
    y: @y.round().to_int_clamped(-kiln_radius, kiln_radius),
  }
}
