// Tries a decoy in the other ways that its pattern can be laid over it. A triangle fits on any two
// stars, and a pattern that's symmetric but for one star fits in several ways.
import ./pattern { Pattern }
import ./point { Point }
import ./pose { Pose }
import ./rules { Rules }
import ./sky { Decoy }

// Whether some other pose, at a stated size, has all but one star in place and the last within
// `miss`.
pub fn has_closer_fit(decoy: Decoy, pattern: Pattern, rules: Rules) -> Bool {
  stars = decoy.figure.stars
  for (first, second) in pattern.pinning_pairs() {
    as_planted = (decoy.figure.pose.place(first), decoy.figure.pose.place(second))
    for from in stars {
      for to in stars {
        if (from, to) == as_planted { continue }
        if nearly_fits(
          Pose.pinned(first, second, from, to, is_mirrored: false),
          stars,
          pattern,
          rules,
        ) {
          return true
        }
      }
    }
  }

  false
}

// As in the search, pinning may put the size off by two tolerances, and a star by three.
fn nearly_fits(pose: Pose, stars: [Point], pattern: Pattern, rules: Rules) -> Bool {
  span = pose.place(pattern.stars[pattern.tail]).minus(pose.place(pattern.stars[pattern.head]))
  slack = 2 * rules.tolerance
  if not span.has_length_in(max(rules.min_size - slack, 0), rules.max_size + slack) { return false }

  var spare = copy stars, empty = List<Point>()
  for own in pattern.stars {
    place = pose.place(own)
    if spare.find_where(star => star.is_within(place, 3 * rules.tolerance + 1)) is some(found) {
      _ = spare.swap_remove(found)
    } else {
      empty.push(place)
    }

    if empty.size > 1 { return false }
  }

  empty.all(place => not place.is_clear_of(spare, rules.miss))
}
