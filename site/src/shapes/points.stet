// Points and offsets in a drawing, where y runs downward.

pub data Point { x: F64, y: F64 }

pub fn point(x: F64, y: F64) -> Point { Point { x, y } }

// The offset of length 1 at this angle, which runs clockwise from the right.
pub fn heading(angle: F64) -> Point { point(angle.cos(), angle.sin()) }

pub fn Point.plus(self, other: Point) -> Point { point(@x + other.x, @y + other.y) }

pub fn Point.minus(self, other: Point) -> Point { point(@x - other.x, @y - other.y) }

pub fn Point.times(self, factor: F64) -> Point { point(@x * factor, @y * factor) }

// The offset turned a quarter of the way round, clockwise.
pub fn Point.turned(self) -> Point { point(-@y, @x) }

pub fn Point.length(self) -> F64 { (@x * @x + @y * @y).sqrt() }

pub fn Point.distance_to(self, other: Point) -> F64 { other.minus(self).length() }

// The point that lies this share of the way to another.
pub fn Point.toward(self, other: Point, share: F64) -> Point {
  point(@x + (other.x - @x) * share, @y + (other.y - @y) * share)
}

pub fn Point.clamp(self, top_left: Point, bottom_right: Point) -> Point {
  point(@x.clamp(top_left.x, bottom_right.x), @y.clamp(top_left.y, bottom_right.y))
}

// The point as an SVG path writes it.
pub fn Point.written(self) -> Text { "{@x.to_fixed(1)} {@y.to_fixed(1)}" }
