import ./samples { kite, points, unmoved, usual_matching }

test "a pose turns, scales and moves a pattern" {
  pose = Pose(kite(), Point(10, 20), 300.0, 90.0.to_radians())
  stars = kite().stars.map(star => pose.place(star))
  expect stars == points([(10, -130), (10, 170), (-95, 80), (85, 50)])
}

test "a placed pattern fits at any angle, even with the least tolerance" (degrees: u16, x: i8) {
  pose = Pose(kite(), Point(x, 7), 233.3, F64(degrees).to_radians())
  stars = kite().stars.map(star => pose.place(star))
  expect pose.fits(stars, kite(), Matching { ..usual_matching, tolerance: 1 })
}

test "a star may be off by the tolerance, and no more" {
  expect unmoved.fits(points([(0, 0), (200, 0), (144, 70), (120, -50)]), kite(), usual_matching)
  expect not unmoved.fits(points([(0, 0), (200, 0), (144, 71), (120, -50)]), kite(), usual_matching)
}

test "the stated sizes include both ends" {
  (min_size, max_size, fits) = each((200, 200, true), (201, 300, false), (100, 199, false))
  expect unmoved.fits(kite().stars, kite(), Matching { min_size, max_size, tolerance: 4 }) == fits
}

test "each of the pattern's stars needs a star of its own" {
  loose = Matching { ..usual_matching, tolerance: 100 }
  expect not unmoved.fits(points([(0, 0), (200, 0), (130, 0), (130, 0)]), kite(), loose)
  expect not unmoved.fits(kite().stars[..3], kite(), loose)
}
