// A position or a step on the bench, from the pin, with y pointing down.
pub data Point { x: F64 = 0.0, y: F64 = 0.0 }
pub Point is vector

pub fn Point.length(self) -> F64 { (@x * @x + @y * @y).sqrt() }

// Turned about the pin by the angle of `direction`, whose length is 1.
pub fn Point.rotated(self, direction: Point) -> Point {
  Point { x: @x * direction.x - @y * direction.y, y: @x * direction.y + @y * direction.x }
}
