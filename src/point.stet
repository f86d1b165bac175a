// Points have whole coordinates, so the stars that are checked are exactly those that are drawn.
// As on graph paper, y grows upward.
import math { tau }
import random { Rng }
import ./exact { between, vector }

pub data Point { x: Int, y: Int }

pub fn Point.new(x: Int, y: Int) -> Point { Point { x, y } }

// Returns the nearest point that has whole coordinates.
pub fn Point.rounded(x: F64, y: F64) -> Point {
  Point {
    x: x.round().to_int() else panic("x is far outside the sky"),
    y: y.round().to_int() else panic("y is far outside the sky"),
  }
}

pub fn Point.polar(length: F64, angle: F64) -> Point {
  Point.rounded(length * angle.cos(), length * angle.sin())
}

// Picks evenly from a disc around the origin.
pub fn Point.random(edit rng: Rng, radius: F64) -> Point {
  length = radius * rng.float().sqrt()
  Point.polar(length, rng.float() * tau)
}

pub fn Point.plus(self, other: Point) -> Point {
  claim vector(result) == vector(self).plus(vector(other))

  Point(@x + other.x, @y + other.y)
}

pub fn Point.minus(self, other: Point) -> Point {
  claim vector(result) == vector(self).minus(vector(other))

  Point(@x - other.x, @y - other.y)
}

pub fn Point.scaled(self, factor: Int) -> Point {
  claim vector(result) == vector(self).scaled(factor)

  Point(@x * factor, @y * factor)
}

// Rounds to the nearest point.
pub fn Point.divided(self, divisor: Int) -> Point {
  require divisor > 0
  claim vector(self).minus(vector(result).scaled(divisor)).is_at_most(divisor)

  Point(nearest_quotient(@x, divisor), nearest_quotient(@y, divisor))
}

fn nearest_quotient(number: Int, divisor: Int) -> Int {
  require divisor > 0
  claim -divisor <= 2 * (number - result * divisor) <= divisor

  (2 * number + divisor).floor_div(2 * divisor)
}

// Multiplies as complex numbers, which turns by `other`'s angle and scales by its length.
pub fn Point.times(self, other: Point) -> Point {
  claim vector(result) == vector(self).times(vector(other))

  Point(@x * other.x - @y * other.y, @x * other.y + @y * other.x)
}

// The complex conjugate. Multiplying by it turns back by this point's angle.
pub fn Point.mirrored(self) -> Point {
  claim vector(result) == vector(self).mirrored()

  Point(@x, -@y)
}

pub fn Point.mirrored_if(self, is_mirrored: Bool) -> Point {
  claim vector(result) == vector(self).mirrored_if(is_mirrored)

  if is_mirrored { @mirrored() } else { self }
}

pub fn Point.squared_length(self) -> Int {
  claim result == vector(self).squared_length()

  @x * @x + @y * @y
}

pub fn Point.squared_distance(self, other: Point) -> Int {
  claim result == between(other, self).squared_length()

  @minus(other).squared_length()
}

pub fn Point.is_within(self, other: Point, distance: Size) -> Bool {
  claim result == between(other, self).is_at_most(distance)

  @squared_distance(other) <= distance * distance
}

pub fn Point.is_clear_of(self, others: [Point], distance: Size) -> Bool {
  not others.any(other => @is_within(other, distance))
}

// The squared distance to the nearest of the others, or the largest Int if there are none.
pub fn Point.squared_clearance(self, others: [Point]) -> Int {
  others.map(other => @squared_distance(other)).min() else Int.max_value()
}

pub fn Point.has_length_in(self, shortest: Size, longest: Size) -> Bool {
  claim result == (vector(self).is_at_least(shortest) and vector(self).is_at_most(longest))

  shortest * shortest <= @squared_length() <= longest * longest
}

expect Point.rounded(1.6, -1.6) == Point(2, -2)
expect Point(16, -16).divided(10) == Point(2, -2)
expect Point(3, 1).times(Point(0, 2)) == Point(-2, 6)
expect Point(1, 2).squared_distance(Point(-2, 6)) == 25
