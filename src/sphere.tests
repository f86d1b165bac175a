import random

test "north is up, east is left, and a star's distance is the tangent of half its angle" {
  middle = each(0.0, 90.0, 350.0)
  steps = [(0.0, 30.0), (0.0, -30.0), (40.0, 0.0), (-40.0, 0.0)]
  flat = flatten(steps.map(((east, north)) => direction((middle + east + 360.0) % 360.0, north)))
  expect (flat[0] - vec2(0.0, 15.0.to_radians().tan())).length() < 1e-12
  expect (flat[2] - vec2(-(20.0.to_radians().tan()), 0.0)).length() < 1e-12
}

fn is_clockwise(flat: [Vec2<F64>]) -> Bool { (flat[1] - flat[0]).cross(flat[2] - flat[0]) < 0.0 }

test "the hours go clockwise around the north pole, and the other way around the south" {
  declination = each(80.0, -80.0)
  flat = flatten([0.0, 90.0, 180.0, 270.0].map(around => direction(around, declination)))
  expect is_clockwise(flat) == (declination > 0.0)
  expect flat.all(star => (star.length() - 5.0.to_radians().tan()).abs() < 1e-12)
}

test "no triangle is mirrored, anywhere in the sky" (seed: u64) {
  var rng = random.new(seed)
  declinations = [90.0, -90.0, 89.5, rng.float() * 180.0 - 90.0]
  ahead = direction(rng.float() * 360.0, declinations[each(0..4)])

  // Whoever looks ahead has these stars at the top, the lower right and the lower left.
  up = ahead.unit_perpendicular() else panic("it has a length")
  right = ahead.cross(up)
  stars = [up, right - up, -right - up].map(step => {
    (ahead + step.scale(0.01 + rng.float() / 2.0)).normalize_or_zero()
  })

  expect is_clockwise(flatten(stars))
}

test "the widest angle goes the short way, across 0h or over a pole" {
  (places, degrees) = each(
    ([(1.0, 0.0), (350.0, 0.0), (15.0, 0.0)], 25.0),
    ([(0.0, -80.0), (90.0, -89.0), (180.0, -70.0)], 30.0),
    ([(0.0, 0.0), (180.0, 0.0), (0.0, 90.0)], 180.0),
  )
  stars = places.map(((around, up)) => direction(around, up))
  expect (widest_angle(stars) - degrees).abs() < 1e-12
}

test "half a tenth always rounds up" {
  for tenths in 0..=900 {
    angle = widest_angle([direction(75.0, -20.0), direction(75.0, F64(tenths) / 10.0 - 19.95)])
    expect to_nearest_tenth(angle).units == tenths + 1
    expect to_nearest_tenth(angle - 1e-9).units == tenths
  }
}
