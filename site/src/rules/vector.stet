// A position or a velocity on the cloth, with y pointing down. A potato is about 36 units long.
pub data Vector { x: F64 = 0.0, y: F64 = 0.0 }
pub Vector is vector

pub fn xy(x: F64, y: F64) -> Vector { Vector { x, y } }

pub fn polar(length: F64, angle: F64) -> Vector { xy(length * angle.cos(), length * angle.sin()) }

pub fn Vector.dot(self, other: Vector) -> F64 { @x * other.x + @y * other.y }
pub fn Vector.cross(self, other: Vector) -> F64 { @x * other.y - @y * other.x }
pub fn Vector.length(self) -> F64 { @dot(self).sqrt() }

pub fn Vector.distance_to(self, other: Vector) -> F64 {
  across = @x - other.x
  down = @y - other.y
  (across * across + down * down).sqrt()
}

// A vector of zero has no direction of its own, and is taken to point up.
pub fn Vector.direction(self) -> Vector {
  length = @length()
  if length == 0.0 { xy(0.0, -1.0) } else { self / length }
}

// A quarter turn clockwise.
pub fn Vector.perpendicular(self) -> Vector { xy(-@y, @x) }

pub fn Vector.rotated(self, angle: F64) -> Vector {
  sine = angle.sin()
  cosine = angle.cos()
  xy(@x * cosine - @y * sine, @x * sine + @y * cosine)
}

pub fn Vector.toward(self, other: Vector, share: F64) -> Vector {
  xy(@x + (other.x - @x) * share, @y + (other.y - @y) * share)
}

// Eases from 0 to 1 as `share` does, starting and ending gently.
pub fn ease(share: F64) -> F64 {
  within = share.clamp(0.0, 1.0)
  within * within * (3.0 - 2.0 * within)
}
