// Points have whole coordinates, so the stars that are checked are exactly those that are drawn.
// As on graph paper, y grows upward.

pub data Point { x: Int, y: Int }

pub const origin = Point { x: 0, y: 0 }

pub fn Point.new(x: Int, y: Int) -> Point { Point { x, y } }

// Returns the nearest point that has whole coordinates.
pub fn Point.rounded(x: F64, y: F64) -> Point {
  Point {
    x: x.round().to_int() else panic("x is far outside the sky"),
    y: y.round().to_int() else panic("y is far outside the sky"),
  }
}

pub fn Point.squared_distance(self, other: Point) -> Int {
  (@x - other.x) * (@x - other.x) + (@y - other.y) * (@y - other.y)
}

expect Point.rounded(1.6, -1.6) == Point(2, -2)
expect Point(1, 2).squared_distance(Point(-2, 6)) == 25
