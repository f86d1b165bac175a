// Tries a decoy in the other ways that its pattern can be laid over it. A triangle fits on any two
// stars, and a pattern that's symmetric but for one star fits in several ways.
import ./pattern { Pattern }
import ./point { Point }
import ./pose { Figure, Pose }
import ./rules { Rules }
import ./search { pinning_reach }
import ./sky { Decoy }

// Whether some other pose, at a stated size, has all but one star in place and the last within
// `miss`.
pub fn has_closer_fit(decoy: Decoy, pattern: Pattern, rules: Rules) -> Bool {
  fits_one_way(decoy, pattern, rules, is_mirrored: false)
    or (rules.may_mirror and fits_one_way(decoy, pattern, rules, is_mirrored: true))
}

fn fits_one_way(decoy: Decoy, pattern: Pattern, rules: Rules, is_mirrored: Bool) -> Bool {
  Figure { stars, pose: planted } = decoy.figure
  for (first, second) in pattern.pinning_pairs() {
    as_planted = (planted.place(first), planted.place(second), planted.is_mirrored)
    slack = size_slack(pattern, first, second, rules)
    for from in stars {
      for to in stars {
        if (from, to, is_mirrored) == as_planted { continue }
        pose = Pose.pinned(first, second, from, to, is_mirrored)
        if nearly_fits(pose, stars, pattern, slack, rules) { return true }
      }
    }
  }

  false
}

// How far off the size may be once these two stars are pinned. Their own distance may be off by two
// tolerances, and that's magnified if they're closer together than the anchors.
fn size_slack(pattern: Pattern, first: Point, second: Point, rules: Rules) -> Int {
  stretch = (F64(pattern.squared_size()) / F64(second.squared_distance(first))).sqrt()
  slack = (F64(2 * rules.tolerance) * stretch).ceil().to_int() else panic("the stars differ")
  slack + 2  // The anchors' places are rounded.
}

fn nearly_fits(pose: Pose, stars: [Point], pattern: Pattern, slack: Int, rules: Rules) -> Bool {
  axis = pose.place(pattern.stars[pattern.tail]).minus(pose.place(pattern.stars[pattern.head]))
  if not axis.has_length_in(max(rules.min_size - slack, 0), rules.max_size + slack) { return false }

  reach = pinning_reach(rules.tolerance)
  var spare = copy stars, empty = List<Point>()
  for own in pattern.stars {
    place = pose.place(own)
    if spare.find_where(star => star.is_within(place, reach)) is some(found) {
      _ = spare.swap_remove(found)
    } else {
      empty.push(place)
    }

    if empty.size > 1 { return false }
  }

  empty.all(place => not place.is_clear_of(spare, rules.miss))
}
