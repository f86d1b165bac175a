// Finds the copies of a pattern among some stars, by trying each pair of stars as its anchors.
//
// A copy's anchors may be off by the tolerance too, so pinning the pattern to them puts its size
// off by up to two tolerances, and its other stars by up to three. The search allows for all of
// that. So it finds every copy, and also some shapes that are only nearly copies.
import ./pattern { Pattern }
import ./point { Point }
import ./pose { Matching }

// All the stars that are near the pattern's, when its anchors are pinned to one pair of stars.
pub data Lookalike { stars: List<Point> }

// Stars in order from left to right, so that a lookup only has to read a narrow strip.
type Chart { stars: List<Point> }

fn Chart.new(stars: [Point]) -> Chart { Chart { stars: stars.sorted_by(star => star.x) } }

fn Chart.near(self, spot: Point, distance: Size) -> List<Point> {
  left = spot.x - distance
  right = spot.x + distance
  first = @stars.partition_point(star => star.x < left)
  end = @stars.partition_point(star => star.x <= right)
  @stars[first..end].filter(star => star.is_within(spot, distance))
}

// The extra unit covers the rounding in `expected_spot`.
fn reach(matching: Matching) -> Size { 3 * matching.tolerance + 1 }

// Returns where one of the pattern's own stars goes if its anchors are pinned to `head` and `tail`.
fn expected_spot(pattern: Pattern, own: Point, head: Point, tail: Point) -> Point {
  offset = own.minus(pattern.stars[pattern.head]).times(tail.minus(head))
  head.plus(offset.times(pattern.span().mirrored()).divided(pattern.squared_size()))
}

fn lookalike_at(
  chart: Chart,
  pattern: Pattern,
  matching: Matching,
  head: Point,
  tail: Point,
) -> Lookalike? {
  slack = 2 * matching.tolerance
  shortest = max(matching.min_size - slack, 0)
  if not tail.minus(head).has_length_in(shortest, matching.max_size + slack) { return none }

  var stars = List<Point>()
  for own in pattern.stars {
    near = chart.near(expected_spot(pattern, own, head, tail), reach(matching))
    if near.is_empty() { return none }
    for star in near {
      if not stars.has(star) { stars.push(star) }
    }
  }

  if stars.size < pattern.stars.size { none } else { Lookalike { stars } }
}

pub fn lookalikes(stars: [Point], pattern: Pattern, matching: Matching) -> List<Lookalike> {
  chart = Chart(stars)
  var found = List<Lookalike>()
  for head in stars {
    for tail in stars {
      if lookalike_at(chart, pattern, matching, head, tail) is some(each) { found.push(each) }
    }
  }

  found
}
