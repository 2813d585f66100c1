// A place or a direction in a plane.
pub data Point { x: F64 = 0.0, y: F64 = 0.0 }
pub Point is vector

pub fn Point.length(self) -> F64 { (@x * @x + @y * @y).sqrt() }

// The place that's `part` of the way from here to `goal`.
pub fn Point.toward(self, goal: Point, part: F64) -> Point { self + (goal - self) * part }
