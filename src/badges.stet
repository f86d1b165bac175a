// Searches for the places of the answers' numbers in the key.
import math { tau }
import ./exact { between }
import ./point { Point }
import ./puzzle { Puzzle }
import ./sky { Hidden }

// An answer's number is this far from one of its stars, and more than `ring_room` from any empty
// place. That's enough even for three digits, which are wider than their badge.
const badge_distance = 31.0
const ring_room = 23

// Returns where each answer's number goes.
pub fn badge_spots(puzzle: Puzzle) -> List<Point> {
  // No number hides any part of a small ring. A badge's radius is 13, and a ring's ink reaches 5.5.
  claim result.size == puzzle.sky.hidden.size and every spot in result {
    every hidden in puzzle.sky.hidden {
      every decoy in hidden.decoys {
        not between(decoy.empty_place(hidden.pattern), spot).is_at_most(19)
      }
    }
  }

  places = puzzle.sky.hidden.flat_map(hidden => {
    hidden.decoys.map(decoy => decoy.empty_place(hidden.pattern))
  })

  var spots = List<Point>(), taken = copy puzzle.stars
  for hidden in puzzle.sky.hidden {
    spot = badge_spot(hidden, taken, places)
    spots.push(spot)
    taken.push(spot)
  }

  spots
}

// Of the spots beside the answer that leave every empty place in view, returns the clearest.
fn badge_spot(hidden: Hidden, taken: [Point], places: [Point]) -> Point {
  claim every place in places { not between(place, result).is_at_most(ring_room) }

  var spots = beyond_anchors(hidden), distance = badge_distance
  loop {
    allowed = spots.filter(spot => spot.is_clear_of(places, ring_room))
    if allowed.max_by(spot => spot.squared_clearance(taken)) is some(best) { return best }

    // Empty places have all of those, so look around each star, and farther out each time.
    steps = List.filled_by(24, i => Point.polar(distance, F64(i) * tau / 24.0))
    spots = hidden.answer.stars.flat_map(star => steps.map(step => star.plus(step)))
    distance += 3.0
  }
}

// None of the answer's own lines can be at these spots.
fn beyond_anchors(hidden: Hidden) -> List<Point> {
  head = hidden.answer.stars[hidden.pattern.head]
  tail = hidden.answer.stars[hidden.pattern.tail]
  var spots = List<Point>()
  for (anchor, other) in [(head, tail), (tail, head)] {
    outward = F64(anchor.y - other.y).atan2(F64(anchor.x - other.x))
    for swing in [0.0, -0.6, 0.6, -1.2, 1.2] {
      spots.push(anchor.plus(Point.polar(badge_distance, outward + swing)))
    }
  }

  spots
}
