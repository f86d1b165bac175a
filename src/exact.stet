// Plane geometry on numbers of any size, for claims. None of it runs.
import ./point { Point }

pub spec data Vector { x: Int, y: Int }

pub spec fn vector(point: Point) -> Vector { Vector { x: point.x, y: point.y } }

pub spec fn Vector.plus(self, other: Vector) -> Vector {
  Vector { x: @x + other.x, y: @y + other.y }
}

pub spec fn Vector.minus(self, other: Vector) -> Vector {
  Vector { x: @x - other.x, y: @y - other.y }
}

pub spec fn Vector.scaled(self, factor: Int) -> Vector { Vector { x: @x * factor, y: @y * factor } }

// The product of complex numbers, which turns by `other`'s angle and scales by its length.
pub spec fn Vector.times(self, other: Vector) -> Vector {
  Vector { x: @x * other.x - @y * other.y, y: @x * other.y + @y * other.x }
}

pub spec fn Vector.mirrored(self) -> Vector { Vector { x: @x, y: -@y } }

pub spec fn Vector.mirrored_if(self, is_mirrored: Bool) -> Vector {
  if is_mirrored { @mirrored() } else { self }
}

pub spec fn Vector.squared_length(self) -> Int { @x * @x + @y * @y }

pub spec fn Vector.is_at_most(self, length: Int) -> Bool {
  length >= 0 and @squared_length() <= length * length
}

pub spec fn Vector.is_at_least(self, length: Int) -> Bool {
  length <= 0 or @squared_length() >= length * length
}

pub spec fn between(from: Point, to: Point) -> Vector { vector(to).minus(vector(from)) }

proof fn squares_keep_order(a: Int, b: Int) {
  require b >= 0
  claim if a > b { a * a > b * b }
}

// The triangle inequality.
pub proof fn sum_is_at_most(a: Vector, a_length: Int, b: Vector, b_length: Int) {
  require a.is_at_most(a_length), b.is_at_most(b_length)
  claim a.plus(b).is_at_most(a_length + b_length)
  claim if not a.is_at_least(a_length) { not a.plus(b).is_at_least(a_length + b_length) }

  dot = a.x * b.x + a.y * b.y
  cross = a.x * b.y - a.y * b.x
  prove dot * dot + cross * cross == a.squared_length() * b.squared_length()
  product_grows(a.squared_length(), b.squared_length(), a_length * a_length, b_length * b_length)
  prove dot * dot <= (a_length * b_length) * (a_length * b_length)
  prove dot <= a_length * b_length by { squares_keep_order(dot, a_length * b_length) }
}

pub proof fn difference_is_at_most(a: Vector, a_length: Int, b: Vector, b_length: Int) {
  require a.is_at_most(a_length), b.is_at_most(b_length)
  claim a.minus(b).is_at_most(a_length + b_length)

  sum_is_at_most(a, a_length, b.scaled(-1), b_length)
}

pub proof fn lengths_multiply(a: Vector, b: Vector) {
  claim a.times(b).squared_length() == a.squared_length() * b.squared_length()
}

pub proof fn scaling_keeps_bounds(a: Vector, length: Int, factor: Int) {
  require factor > 0
  claim a.scaled(factor).is_at_most(length * factor) == a.is_at_most(length)
  claim a.scaled(factor).is_at_least(length * factor) == a.is_at_least(length)
}
