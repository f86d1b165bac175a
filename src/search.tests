import random
import ./pose { Pose }
import ./samples { either_way, kite, points, shape, usual_matching }

test "finds a turned and scaled copy among other stars" {
  hidden = points([(10, -130), (10, 170), (-95, 80), (85, 50)])
  sky = points([(300, 0), (-95, 110)]) + hidden.reversed() + points([(10, 0)])
  expect lookalikes(sky, kite(), usual_matching) == [Lookalike { stars: hidden }]
}

test "a mirror image, a wrong size or a missing star is no copy" {
  sky = each(
    kite().stars.map(star => star.mirrored()),
    kite().stars.map(star => star.scaled(2)),
    kite().stars.map(star => star.divided(2)),
    points([(0, 0), (200, 0), (140, 70), (120, -64)]),
    points([]),
  )
  expect lookalikes(sky, kite(), usual_matching).is_empty()
}

test "if a mirror image counts, it's found beside the pattern as it's drawn" {
  flipped = kite().stars.map(star => star.mirrored().plus(Point(-300, 250)))
  expect lookalikes(flipped + kite().stars, kite(), either_way)
    == [Lookalike { stars: kite().stars }, Lookalike { stars: flipped }]
}

test "finds a copy whose anchors are off one way, and whose other stars are off the other" {
  sky = points([(0, 4), (200, 4), (140, 66), (120, -54)])
  expect lookalikes(sky, kite(), usual_matching).size == 1
}

test "finds a copy whose anchors are outside the stated sizes only by their own error" {
  off = each(-4, 4)
  sky = points([(off, 0), (200 - off, 0), (140, 70), (120, -50)])
  expect lookalikes(sky, kite(), Matching { ..usual_matching, min_size: 200, max_size: 200 }).size
    == 1
}

test "if two stars could play one part, both are reported" {
  [found] = lookalikes(kite().stars + [Point(143, 70)], kite(), usual_matching) else panic("one")
  expect found.stars.size == 5
}

test "one star can't play two parts" {
  twins = shape("Twins", [(0, 0), (200, 0), (100, 50), (104, 50)])
  expect lookalikes(twins.stars[..3], twins, usual_matching).is_empty()
}

test "a square is found four ways, on the same stars" {
  square = shape("Square", [(0, 0), (150, 0), (150, 150), (0, 150)])
  found = lookalikes(square.stars, square, usual_matching)
  expect found.size == 4 and found.all(each => Set.of(each.stars) == Set.of(square.stars))
}

test "finds a copy in any pose, with every star nearly as far off as it may be" (seed: u32) {
  var rng = random.new(seed)
  (may_mirror, is_mirrored) = each((false, false), (true, false), (true, true))
  matching = Matching { ..usual_matching, tolerance: 20, may_mirror }
  pose = Pose(kite(), Point(0, 0), F64(rng.between(161, 319)), rng.float() * 7.0, is_mirrored)
  sky = kite().stars.map(own => {
    angle = rng.float() * 7.0
    pose.place(own).plus(Point.rounded(18.5 * angle.cos(), 18.5 * angle.sin()))
  })

  expect pose.fits(sky, kite(), matching)
  expect not lookalikes(sky, kite(), matching).is_empty()
}
