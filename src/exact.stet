// Plane geometry on numbers of any size, for claims. None of it runs.
import ./point { Point }

pub spec data Vector { x: Int, y: Int }

pub spec fn vector(point: Point) -> Vector { Vector { x: point.x, y: point.y } }

pub spec fn Vector.plus(self, other: Vector) -> Vector {
  Vector { x: @x + other.x, y: @y + other.y }
}

pub spec fn Vector.minus(self, other: Vector) -> Vector {
  Vector { x: @x - other.x, y: @y - other.y }
}

pub spec fn Vector.scaled(self, factor: Int) -> Vector { Vector { x: @x * factor, y: @y * factor } }

// The product of complex numbers, which turns by `other`'s angle and scales by its length.
pub spec fn Vector.times(self, other: Vector) -> Vector {
  Vector { x: @x * other.x - @y * other.y, y: @x * other.y + @y * other.x }
}

pub spec fn Vector.squared_length(self) -> Int { @x * @x + @y * @y }

pub spec fn Vector.is_at_most(self, length: Int) -> Bool {
  length >= 0 and @squared_length() <= length * length
}

pub spec fn Vector.is_at_least(self, length: Int) -> Bool {
  length <= 0 or @squared_length() >= length * length
}

pub spec fn between(from: Point, to: Point) -> Vector { vector(to).minus(vector(from)) }
