// Finds the copies of a pattern among some stars, by trying each pair of stars as its anchors.
//
// A copy's anchors may be off by the tolerance too, so pinning the pattern to them puts its size
// off by up to two tolerances, and its other stars by up to three. The search allows for all of
// that. So it finds every copy, and also some shapes that are only nearly copies.
import ./exact { between }
import ./pattern { Pattern }
import ./pinning { Triangle, size_is_close, star_is_close }
import ./point { Point }
import ./pose { Figure, Matching, are_among }

// All the stars that are near the pattern's, when its anchors are pinned to one pair of stars.
pub data Lookalike { stars: List<Point> }

// The stars are in order from left to right, so that a lookup only has to read a narrow strip. One
// search finds either the pattern as it's drawn, or its mirror image.
type Search { stars: List<Point>, pattern: Pattern, matching: Matching, is_mirrored: Bool }
  claim every i in 0..@stars.size {
    every j in 0..i { @stars[j].x <= @stars[i].x }
  }

// How far a copy's star may be from where pinning puts it. The extra unit is for rounding that
// spot.
pub fn pinning_reach(tolerance: Size) -> Int { 3 * tolerance + 1 }

pub fn lookalikes(stars: [Point], pattern: Pattern, matching: Matching) -> List<Lookalike> {
  // No copy is missed, whatever its pose.
  claim every figure: Figure {
    if figure.is_copy_among(stars, pattern, matching) { is_reported(figure, result) }
  }

  found = one_way(stars, pattern, matching, is_mirrored: false)
  if not matching.may_mirror { return found }
  found + one_way(stars, pattern, matching, is_mirrored: true)
}

fn one_way(
  stars: [Point],
  pattern: Pattern,
  matching: Matching,
  is_mirrored: Bool,
) -> List<Lookalike> {
  claim every figure: Figure {
    if figure.is_copy_among(stars, pattern, matching) and figure.pose.is_mirrored == is_mirrored {
      is_reported(figure, result)
    }
  }

  search = Search { stars: stars.sorted_by(star => star.x), pattern, matching, is_mirrored }
  var found = List<Lookalike>()
  for i, head in stars {
    invariant every figure: Figure {
      if search.seeks(figure) and stars[..i].has(figure.stars[pattern.head]) {
        is_reported(figure, found)
      }
    }

    found.append(search.with_head(head))
  }

  found
}

pub spec fn is_reported(figure: Figure, found: [Lookalike]) -> Bool {
  any lookalike in found { are_among(figure.stars, lookalike.stars) }
}

spec fn Search.seeks(self, figure: Figure) -> Bool {
  figure.is_copy_among(@stars, @pattern, @matching) and figure.pose.is_mirrored == @is_mirrored
}

spec fn Search.seeks_at(self, figure: Figure, head: Point, tail: Point) -> Bool {
  @seeks(figure) and figure.stars[@pattern.head] == head and figure.stars[@pattern.tail] == tail
}

fn Search.with_head(self, head: Point) -> List<Lookalike> {
  claim every figure: Figure {
    if @seeks(figure) and figure.stars[@pattern.head] == head { is_reported(figure, result) }
  }

  var found = List<Lookalike>()
  for i, tail in @stars {
    invariant every figure: Figure {
      every j in 0..i {
        if @seeks_at(figure, head, @stars[j]) { is_reported(figure, found) }
      }
    }

    if @could_be_anchors(head, tail) and @with_anchors(head, tail) is some(lookalike) {
      found.push(lookalike)
    }
  }

  found
}

fn Search.could_be_anchors(self, head: Point, tail: Point) -> Bool {
  claim every figure: Figure {
    if @seeks_at(figure, head, tail) { result }
  } by {
    own_head = @pattern.stars[@pattern.head]
    own_tail = @pattern.stars[@pattern.tail]
    size_is_close(
      figure.pose, own_head, own_tail, head, tail, @matching.tolerance, @matching.min_size,
    )
    size_is_close(
      figure.pose, own_head, own_tail, head, tail, @matching.tolerance, @matching.max_size,
    )
  }

  slack = 2 * @matching.tolerance
  tail.minus(head).has_length_in(max(@matching.min_size - slack, 0), @matching.max_size + slack)
}

fn Search.with_anchors(self, head: Point, tail: Point) -> Lookalike? {
  claim every figure: Figure {
    if @seeks_at(figure, head, tail) {
      result is some(found) and are_among(figure.stars, found.stars)
    }
  }

  var stars = List<Point>()
  for part in 0..@pattern.stars.size {
    invariant every figure: Figure {
      if @seeks_at(figure, head, tail) {
        every i in 0..part { stars.has(figure.stars[i]) }
      }
    }

    near = @candidates(head, tail, part)
    if near.is_empty() { return none }
    stars.append(near.filter(star => not stars.has(star)))
  }

  prove every figure: Figure {
    if @seeks_at(figure, head, tail) { stars.size >= @pattern.stars.size }
  } by {
    pigeonhole(figure.stars, star => star, stars)
  }

  if stars.size < @pattern.stars.size { none } else { Lookalike { stars } }
}

// Returns the stars that could be the pattern's star at position `part`, given these anchors.
fn Search.candidates(self, head: Point, tail: Point, part: Size) -> List<Point> {
  require part < @pattern.stars.size
  claim every figure: Figure {
    if @seeks_at(figure, head, tail) { result.has(figure.stars[part]) }
  }

  own = @pattern.stars[part]
  spot = expected_spot(@pattern, own, head, tail, @is_mirrored)
  reach = pinning_reach(@matching.tolerance)
  prove every figure: Figure {
    if @seeks_at(figure, head, tail) { between(spot, figure.stars[part]).is_at_most(reach) }
  } by {
    seen = Triangle { head, tail, star: figure.stars[part] }
    star_is_close(
      figure.pose,
      with_own_anchors(@pattern, own, @is_mirrored),
      seen,
      @matching.tolerance,
      spot,
    )
  }

  @stars_near(spot, reach)
}

spec fn with_own_anchors(pattern: Pattern, star: Point, is_mirrored: Bool) -> Triangle {
  Triangle {
    head: pattern.stars[pattern.head],
    tail: pattern.stars[pattern.tail],
    star,
    is_mirrored,
  }
}

// Returns where one of the pattern's own stars goes if its anchors are pinned to `head` and `tail`.
fn expected_spot(
  pattern: Pattern,
  own: Point,
  head: Point,
  tail: Point,
  is_mirrored: Bool,
) -> Point {
  claim with_own_anchors(pattern, own, is_mirrored).is_pinned_near(head, tail, result)

  offset = own.minus(pattern.stars[pattern.head]).mirrored_if(is_mirrored).times(tail.minus(head))
  axis = pattern.axis().mirrored_if(is_mirrored)
  head.plus(offset.times(axis.mirrored()).divided(pattern.squared_size()))
}

fn Search.stars_near(self, spot: Point, distance: Size) -> List<Point> {
  claim every star in @stars {
    if between(spot, star).is_at_most(distance) { result.has(star) }
  }

  left = spot.x - distance
  right = spot.x + distance

  first = @stars.partition_point(star => star.x < left)
  end = @stars.partition_point(star => star.x <= right)
  @stars[first..end].filter(star => star.is_within(spot, distance))
}
