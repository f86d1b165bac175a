import ./samples { either_way, kite, points, shape, unmoved, usual_matching }

test "a pose turns, scales and moves a pattern" {
  pose = Pose(kite(), Point(10, 20), 300.0, 90.0.to_radians())
  stars = kite().stars.map(star => pose.place(star))
  expect stars == points([(10, -130), (10, 170), (-95, 80), (85, 50)])
}

test "a mirrored pose flips the pattern over, and fits only if a mirror image counts" {
  pose = Pose(kite(), Point(10, 20), 300.0, 90.0.to_radians(), is_mirrored: true)
  stars = kite().stars.map(star => pose.place(star))
  expect stars == points([(10, -130), (10, 170), (115, 80), (-65, 50)])
  expect pose.fits(stars, kite(), either_way) and not pose.fits(stars, kite(), usual_matching)
}

test "a pose is centered or pinned where it's told, either way over" (is_mirrored: Bool) {
  slanted = shape("Slanted", [(10, 20), (130, 180), (90, 40)])
  [head, tail, _] = slanted.stars else panic("it has three stars")
  centered = Pose(slanted, Point(7, -9), 200.0, 1.0, is_mirrored)
  expect centered.place(Point(70, 100)) == Point(7, -9)

  pinned = Pose.pinned(head, tail, Point(5, 5), Point(205, 5), is_mirrored)
  third = Point(69, if is_mirrored { 57 } else { -47 })
  expect slanted.stars.map(own => pinned.place(own)) == [Point(5, 5), Point(205, 5), third]
}

test "a placed pattern fits at any angle, even with the least tolerance" (degrees: u16, x: i8) {
  pose = Pose(kite(), Point(x, 7), 233.3, F64(degrees).to_radians())
  stars = kite().stars.map(star => pose.place(star))
  expect pose.fits(stars, kite(), Matching { ..usual_matching, tolerance: 1 })
}

test "a star may be off by the tolerance, and no more" {
  expect unmoved.fits(points([(0, 0), (200, 0), (144, 70), (120, -50)]), kite(), usual_matching)
  expect not unmoved.fits(points([(0, 0), (200, 0), (144, 71), (120, -50)]), kite(), usual_matching)
}

test "the stated sizes include both ends" {
  (min_size, max_size, fits) = each((200, 200, true), (201, 300, false), (100, 199, false))
  expect unmoved.fits(kite().stars, kite(), Matching { ..usual_matching, min_size, max_size })
    == fits
}

test "each of the pattern's stars needs a star of its own" {
  loose = Matching { ..usual_matching, tolerance: 100 }
  expect not unmoved.fits(points([(0, 0), (200, 0), (130, 0), (130, 0)]), kite(), loose)
  expect not unmoved.fits(kite().stars[..3], kite(), loose)
}
