import ./pose { Pose }
import ./rules { usual_rules }
import ./samples { from_atlas, hidden_kite, kite, mirror_rules, points, shape, unmoved }

const aside = Pose { ..unmoved, shift: Point(-300, 250) }

fn decoy_moved_by(pattern: Pattern, stray: Size, step: Point, pose: Pose = aside) -> Decoy {
  var stars = pattern.stars.map(own => pose.place(own))
  stars[stray] = stars[stray].plus(step)
  Decoy { figure: Figure { stars, pose }, stray }
}

fn passes(hidden: Hidden, field: [Point] = [], rules: Rules = usual_rules) -> Bool {
  Puzzle(Sky { hidden: [hidden], field }, rules) is not none
}

fn kite_with(decoy: Decoy) -> Hidden { Hidden { ..hidden_kite(), decoys: [decoy] } }

test "a fair sky passes, and its stars are listed by position" {
  sky = Sky { hidden: [hidden_kite()], field: [Point(130, 300)] }
  puzzle = Puzzle(sky, usual_rules) else panic("it's fair")
  expect puzzle.stars == points([(0, 0), (120, -50), (130, 300), (140, 70), (200, 0)])
}

test "stars have to be inside the sky, and more than 16 apart" {
  expect passes(hidden_kite(), points([(-300, -400), (-300, -383)]))
  expect not passes(hidden_kite(), points([(-300, -401)]))
  expect not passes(hidden_kite(), points([(-300, -400), (-300, each(-400, -384))]))
}

test "a decoy may not share a star with an answer" {
  pose = Pose { ..unmoved, shift: Point(each(-200, -300), 0) }
  var stars = kite().stars.map(own => pose.place(own))
  stars[2].y += 40
  decoy = Decoy { figure: Figure { stars, pose }, stray: 2 }
  expect passes(kite_with(decoy)) == not stars.has(Point(0, 0))
}

test "an answer that's bent, or of the wrong size, is refused" {
  var bent = hidden_kite()
  bent.answer.stars[2].y += 5
  expect not passes(bent)
  expect Puzzle(Sky { hidden: [hidden_kite()] }, Rules { ..usual_rules, max_size: 199 }) is none
}

test "a second copy is refused" {
  expect not passes(hidden_kite(), kite().stars.map(own => aside.place(own)))
}

test "a stray star has to be more than the stated distance from its place" {
  expect passes(kite_with(decoy_moved_by(kite(), 2, Point(0, 31))))
  expect not passes(kite_with(decoy_moved_by(kite(), 2, Point(0, 30))))
}

test "no other star may be near a decoy's empty place" {
  hidden = kite_with(decoy_moved_by(kite(), 2, Point(0, 40)))
  expect passes(hidden, [Point(-160, 320 - 31)])
  expect not passes(hidden, [Point(-160, 320 - 30)])
}

test "a decoy with two stars out of place is refused" {
  var decoy = decoy_moved_by(kite(), 2, Point(0, 40))
  decoy.figure.stars[3].x += 5
  expect not passes(kite_with(decoy))
}

test "a decoy that's nearly a larger copy is refused" {
  comet = shape("Comet", [(0, 0), (20, 15), (20, -10), (320, 0)])
  hidden = Hidden { pattern: comet, answer: Figure { stars: comet.stars, pose: unmoved } }
  expect passes(hidden)
  expect not passes(Hidden { ..hidden, decoys: [decoy_moved_by(comet, 3, Point(40, 0))] })
}

test "a decoy that would fit at twice the tolerance is refused" {
  // Nudged and resized, the pattern comes within about 7.7 of each of the decoy's stars.
  roof = shape("Roof", [(0, 0), (90, 60), (200, 0)])
  answer = Figure { stars: roof.stars, pose: unmoved }
  sky = Sky {
    hidden: [Hidden { pattern: roof, answer, decoys: [decoy_moved_by(roof, 2, Point(31, 0))] }],
  }

  // That fit is too large to be a stated size, so nothing else is wrong with the decoy.
  rules = Rules { ..usual_rules, max_size: 200 }
  expect Puzzle(sky, Rules { ..rules, tolerance: 4 }) is none
  expect Puzzle(sky, Rules { ..rules, tolerance: 2 }) is not none
}

test "a small tolerance doesn't let a decoy come too close to see" {
  comet = shape("Comet", [(0, 0), (30, 20), (30, -15), (200, 0)])
  decoy = decoy_moved_by(comet, 3, Point(40, 0))

  // A larger comet comes within 5 of each of the decoy's stars, which is a bright dot's radius.
  larger = Pose { ..unmoved, turn: Point(120, 0), shift: Point(-30_380, 24_950), divisor: 100 }
  expect larger.fits(decoy.figure.stars, comet, Matching { ..usual_rules.matching(), tolerance: 5 })

  hidden = Hidden { pattern: comet, answer: Figure { stars: comet.stars, pose: unmoved } }
  rules = Rules { ..usual_rules, tolerance: 1 }
  expect Puzzle(Sky { hidden: [hidden] }, rules) is not none
  expect Puzzle(Sky { hidden: [Hidden { ..hidden, decoys: [decoy] }] }, rules) is none
}

test "a decoy has to miss by the stated distance with the pattern turned around too" {
  belt = shape("Belt", [(0, 0), (70, 0), (200, 0)])
  hidden = Hidden { pattern: belt, answer: Figure { stars: belt.stars, pose: unmoved } }

  // Turned around on the same two anchors, the belt has its middle star at 130.
  off = each(27, 30, 31)
  expect passes(Hidden { ..hidden, decoys: [decoy_moved_by(belt, 1, Point(60, off))] })
    == (off > 30)
}

const flipped = Pose { ..aside, is_mirrored: true }

test "a figure may be mirrored only if the sheet says so, and it's not from an atlas" {
  stars = kite().stars.map(own => flipped.place(own))
  hidden = each(
    Hidden { pattern: kite(), answer: Figure { stars, pose: flipped } },
    kite_with(decoy_moved_by(kite(), 2, Point(0, -40), flipped)),
  )
  expect passes(hidden, rules: mirror_rules) and not passes(hidden)

  pattern = from_atlas(kite(), [:bright, :bright, :dim, :dim])
  expect not passes(Hidden { ..hidden, pattern }, rules: mirror_rules)
}

test "a mirror image is a second copy if the sheet says so, even of an atlas pattern" {
  pattern = each(kite(), from_atlas(kite(), [:bright, :bright, :dim, :dim]))
  hidden = Hidden { ..hidden_kite(), pattern }
  field = kite().stars.map(own => flipped.place(own))
  expect passes(hidden, field) and passes(hidden, rules: mirror_rules)
  expect not passes(hidden, field, mirror_rules)
}

test "a decoy that's a larger mirror image is refused if a mirror image counts" {
  // With its peak moved out, the decoy is the roof flipped over, at a size of 250.
  roof = shape("Roof", [(0, 0), (200, 0), (128, 96)])
  hidden = Hidden { pattern: roof, answer: Figure { stars: roof.stars, pose: unmoved } }
  with_decoy = Hidden { ..hidden, decoys: [decoy_moved_by(roof, 2, Point(72, 54))] }

  // That's too large to be a stated size, so it isn't a second copy.
  may_mirror = each(false, true)
  rules = Rules { ..usual_rules, max_size: 200, may_mirror }
  expect passes(hidden, with_decoy.decoys[0].figure.stars, rules)
  expect passes(with_decoy, [], rules) == not may_mirror
}
