// Measures and flattens stars on the celestial sphere.
import vectors { Vec2, Vec3, vec2, vec3 }

// A vector of length 1. x points to 0h on the equator, y to 6h, and z to the north pole.
pub type Direction = Vec3<F64>

pub type Degrees = Decimal(1)

// Both angles are in degrees.
pub fn direction(right_ascension: F64, declination: F64) -> Direction {
  (around, up) = (right_ascension.to_radians(), declination.to_radians())
  vec3(up.cos() * around.cos(), up.cos() * around.sin(), up.sin())
}

// Returns the widest angle between two of the stars, in degrees.
pub fn widest_angle(stars: [Direction]) -> F64 {
  var pair = (stars[0], stars[0]), longest = 0.0
  for i, star in stars {
    for other in stars[..i] {
      length = (star - other).length_squared()
      if length > longest {
        pair = (star, other)
        longest = length
      }
    }
  }

  pair.0.cross(pair.1).length().atan2(pair.0.dot(pair.1)).to_degrees()
}

// An exact half, such as 10d03m, may have been worked out a hair too low, and still goes up.
pub fn to_nearest_tenth(angle: F64) -> Degrees {
  Degrees.from_float(angle + 1e-11, :half_up) else panic("it's at most 180")
}

// Projects the stars stereographically about their mean direction, as they look from inside the
// sphere, with north up and east to the left. They have to be well within one half of it.
pub fn flatten(stars: [Direction]) -> List<Vec2<F64>> {
  var total = vec3(0.0, 0.0, 0.0)
  for star in stars { total += star }
  center = total.normalize() else panic("stars in one half of the sphere can't cancel out")

  // At a pole this angle is arbitrary, which can turn the drawing but can't mirror it.
  around = center.y.atan2(center.x)
  east = vec3(-around.sin(), around.cos(), 0.0)
  north = center.cross(east)
  stars.map(star => vec2(-star.dot(east), star.dot(north)).scale(1.0 / (1.0 + star.dot(center))))
}
