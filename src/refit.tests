import math { tau }
import random
import ./puzzle { has_room }
import ./rules { usual_rules }
import ./samples { mirror_rules, points, shape, unmoved }

fn decoy_moved_to(pattern: Pattern, stray: Size, place: Point) -> Decoy {
  var stars = pattern.stars
  stars[stray] = place
  Decoy { figure: Figure { stars, pose: unmoved }, stray }
}

test "a triangle's miss is measured from each of its sides" {
  // Pinned to the stray star and the other anchor, the roof's peak is only 20 off.
  roof = shape("Roof", [(0, 0), (80, 60), (200, 0)])
  miss = each(19, 20)
  expect has_closer_fit(decoy_moved_to(roof, 2, Point(240, 0)), roof, Rules { ..usual_rules, miss })
    == (miss == 20)
}

test "the star that's left out may be either anchor" {
  // The cup's three stars fit as well when the ladle is turned around.
  (stars, handle) =
    each(([(0, -40), (0, 0), (0, 40), (20, 160)], 3), ([(20, 160), (0, -40), (0, 0), (0, 40)], 0))
  ladle = shape("Ladle", stars)
  off = each(30, 31)
  decoy = decoy_moved_to(ladle, handle, Point(-20 - off, -160))
  expect has_closer_fit(decoy, ladle, Rules { ..usual_rules, tolerance: 1 }) == (off == 30)
}

test "a closer fit that's far outside the stated sizes doesn't count" {
  roof = shape("Roof", [(0, 0), (80, 60), (200, 0)])
  rules = Rules { ..usual_rules, min_size: 190, max_size: 210 }
  expect not has_closer_fit(decoy_moved_to(roof, 2, Point(240, 0)), roof, rules)
}

test "if a mirror image counts, a decoy has to miss either way over" (is_mirrored: Bool) {
  // Flipped over on the same anchors, the sword has its guard 60 below the blade.
  sword = shape("Sword", [(0, 0), (200, 0), (140, 0), (70, 60)])
  off = each(30, 31)
  var decoy = decoy_moved_to(sword, 3, Point(70, -60 - off).mirrored_if(is_mirrored))
  decoy.figure.pose.is_mirrored = is_mirrored
  expect has_closer_fit(decoy, sword, mirror_rules) == (off == 30)
  if not is_mirrored { expect not has_closer_fit(decoy, sword, usual_rules) }
}

test "a fit to a short side counts if nudging would give it a stated size" {
  // Pinned to the first two stars, the sail's size is 323. Within the tolerance it can be 320, and
  // its last star is then only 55 off.
  sail = shape("Sail", [(4332, 3207), (2092, 3690), (668, 660)])
  stars = points([(375, 906), (378, 740), (654, 728)])
  decoy = Decoy { figure: Figure { stars, pose: unmoved }, stray: 0 }
  max_size = each(310, 320)
  rules = Rules { ..each(usual_rules, mirror_rules), max_size, tolerance: 1, miss: 60 }
  expect has_closer_fit(decoy, sail, rules) == (max_size == 320)
}

test "on any sheet, a fit of all but one star is found, at any stated size" (seed: u32) {
  var rng = random.new(seed)
  own = List.filled_by(each(3, 4), _ => Point.random(edit rng, 1000.0))
  pattern = Pattern("Any", own, []) else return
  rules = Rules { ..each(usual_rules, mirror_rules), tolerance: 1 + rng.below(4), miss: 100 }
  size = each(160.2, 240.0, 319.8)
  is_mirrored = rules.may_mirror and rng.chance(0.5)
  pose = Pose(pattern, Point(0, 0), size, rng.float() * tau, is_mirrored)
  expect pose.has_allowed_size(pattern, rules.matching())

  // Each star is off by up to the whole tolerance, and then one of them by 20 more.
  var stars = own.map(star => {
    nudged = pose.place(star).plus(Point.polar(F64(rules.tolerance), rng.float() * tau))
    if pose.puts_within(star, nudged, rules.tolerance) { nudged } else { pose.place(star) }
  })

  stray = rng.below(stars.size)
  stars[stray] = stars[stray].plus(Point.polar(20.0, rng.float() * tau))
  if not has_room(stars, []) { return }  // No sky has such a decoy.

  planted = Pose { ..unmoved, shift: Point(5000, 0) }
  expect has_closer_fit(Decoy { figure: Figure { stars, pose: planted }, stray }, pattern, rules)
}
