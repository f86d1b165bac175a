// Why the search misses nothing: how far off a pattern can be once it's pinned to a copy's anchors.
import ./exact {
  Vector, between, difference_is_at_most, lengths_multiply, scaling_keeps_bounds, sum_is_at_most,
  vector,
}
import ./point { Point }
import ./pose { Pose, error, lands_within }

// The step between two stars is the pattern's step, turned and scaled, but for their errors.
proof fn step_is_turned(pose: Pose, own_from: Point, own_to: Point, from: Point, to: Point) {
  claim between(from, to).scaled(pose.divisor)
    == between(own_from, own_to)
      .mirrored_if(pose.is_mirrored)
      .times(vector(pose.turn))
      .plus(error(pose, own_from, from).minus(error(pose, own_to, to)))
}

// A copy's anchors are as far apart as its pose says, give or take two tolerances.
pub proof fn size_is_close(
  pose: Pose,
  own_head: Point,
  own_tail: Point,
  head: Point,
  tail: Point,
  tolerance: Int,
  size: Int,
) {
  require lands_within(pose, own_head, head, tolerance),
    lands_within(pose, own_tail, tail, tolerance)

  spec axis = between(own_head, own_tail).mirrored_if(pose.is_mirrored).times(vector(pose.turn))
  claim if axis.is_at_most(size * pose.divisor) {
    between(head, tail).is_at_most(size + 2 * tolerance)
  }

  claim if axis.is_at_least(size * pose.divisor) {
    between(head, tail).is_at_least(size - 2 * tolerance)
  }

  most = tolerance * pose.divisor
  head_error = error(pose, own_head, head)
  tail_error = error(pose, own_tail, tail)
  seen = between(head, tail).scaled(pose.divisor)
  difference_is_at_most(head_error, most, tail_error, most)

  if axis.is_at_most(size * pose.divisor) {
    prove seen == axis.plus(head_error.minus(tail_error))
    sum_is_at_most(axis, size * pose.divisor, head_error.minus(tail_error), 2 * most)
    scaling_keeps_bounds(between(head, tail), size + 2 * tolerance, pose.divisor)
  }

  shortest = size - 2 * tolerance
  if not between(head, tail).is_at_least(shortest) {
    prove axis == seen.plus(tail_error.minus(head_error))
    sum_is_at_most(seen, shortest * pose.divisor, tail_error.minus(head_error), 2 * most)
  }
}

// Two anchors and one more star, either in a pattern or in the sky. A pattern's may be flipped
// over.
pub spec data Triangle { head: Point, tail: Point, star: Point, is_mirrored: Bool = false }

spec fn Triangle.side(self, from: Point, to: Point) -> Vector {
  between(from, to).mirrored_if(@is_mirrored)
}

pub spec fn Triangle.axis(self) -> Vector { @side(@head, @tail) }

// The step from the head to the star if the anchors are pinned to the ends of `axis`, times the
// triangle's squared size.
pub spec fn Triangle.pinned_offset(self, axis: Vector) -> Vector {
  @side(@head, @star).times(axis).times(@axis().mirrored())
}

// Pinning the anchors to `head` and `tail` puts the star within one unit of `spot`.
pub spec fn Triangle.is_pinned_near(self, head: Point, tail: Point, spot: Point) -> Bool {
  size = @axis().squared_length()
  size > 0
    and @pinned_offset(between(head, tail)).minus(between(head, spot).scaled(size)).is_at_most(size)
}

// The pattern's triangle is flipped as the pose flips it, and the sky's is as it's seen.
spec fn are_same_way_over(pose: Pose, own: Triangle, seen: Triangle) -> Bool {
  own.is_mirrored == pose.is_mirrored and not seen.is_mirrored
}

// The anchors are the longest side, and the pose takes each corner close to the one that's seen.
pub spec fn is_copy_of(pose: Pose, own: Triangle, seen: Triangle, tolerance: Int) -> Bool {
  own.side(own.tail, own.star).squared_length() <= own.axis().squared_length()
    and own.side(own.star, own.head).squared_length() <= own.axis().squared_length()
    and are_same_way_over(pose, own, seen)
    and lands_within(pose, own.head, seen.head, tolerance)
    and lands_within(pose, own.tail, seen.tail, tolerance)
    and lands_within(pose, own.star, seen.star, tolerance)
}

// From the star that's seen to where pinning puts it, times the pattern's squared size.
spec fn pinning_error(own: Triangle, seen: Triangle) -> Vector {
  mismatch(own.axis(), own.side(own.head, own.star), seen.axis(), between(seen.head, seen.star))
}

spec fn mismatch(axis: Vector, offset: Vector, seen_axis: Vector, seen_offset: Vector) -> Vector {
  offset.times(seen_axis).times(axis.mirrored()).minus(seen_offset.scaled(axis.squared_length()))
}

// An error's share in the pinning error. It's weighted by the triangle's opposite side.
spec fn share(off: Vector, side: Vector, axis: Vector) -> Vector {
  off.times(side).times(axis.mirrored())
}

proof fn mismatch_scales(
  axis: Vector,
  offset: Vector,
  seen_axis: Vector,
  seen_offset: Vector,
  factor: Int,
) {
  claim mismatch(axis, offset, seen_axis, seen_offset).scaled(factor)
    == mismatch(axis, offset, seen_axis.scaled(factor), seen_offset.scaled(factor))
}

proof fn turn_cancels(
  axis: Vector,
  offset: Vector,
  turn: Vector,
  head_error: Vector,
  tail_error: Vector,
  star_error: Vector,
) {
  spec seen_axis = axis.times(turn).plus(head_error.minus(tail_error))
  spec seen_offset = offset.times(turn).plus(head_error.minus(star_error))
  claim mismatch(axis, offset, seen_axis, seen_offset)
    == share(star_error, axis, axis)
      .plus(share(head_error, offset.minus(axis), axis))
      .plus(share(tail_error, offset.scaled(-1), axis))
}

proof fn pinning_error_is_three_shares(pose: Pose, own: Triangle, seen: Triangle) {
  require are_same_way_over(pose, own, seen)
  claim pinning_error(own, seen).scaled(pose.divisor)
    == share(error(pose, own.star, seen.star), own.axis(), own.axis())
      .plus(share(error(pose, own.head, seen.head), own.side(own.tail, own.star), own.axis()))
      .plus(share(error(pose, own.tail, seen.tail), own.side(own.star, own.head), own.axis()))

  axis = own.axis()
  offset = own.side(own.head, own.star)
  seen_offset = between(seen.head, seen.star)
  step_is_turned(pose, own.head, own.tail, seen.head, seen.tail)
  step_is_turned(pose, own.head, own.star, seen.head, seen.star)
  mismatch_scales(axis, offset, seen.axis(), seen_offset, pose.divisor)
  turn_cancels(
    axis,
    offset,
    vector(pose.turn),
    error(pose, own.head, seen.head),
    error(pose, own.tail, seen.tail),
    error(pose, own.star, seen.star),
  )
}

// This is why the anchors have to be the farthest pair: no side is longer, so no error is
// magnified.
proof fn share_is_at_most(off: Vector, most: Int, side: Vector, axis: Vector) {
  require off.is_at_most(most), side.squared_length() <= axis.squared_length()
  claim share(off, side, axis).is_at_most(most * axis.squared_length())

  size = axis.squared_length()
  lengths_multiply(off, side)
  lengths_multiply(off.times(side), axis.mirrored())
  prove axis.mirrored().squared_length() == size
}

proof fn pinning_error_is_small(pose: Pose, own: Triangle, seen: Triangle, tolerance: Int) {
  require is_copy_of(pose, own, seen, tolerance)
  claim pinning_error(own, seen).is_at_most(3 * tolerance * own.axis().squared_length())

  most = tolerance * pose.divisor
  size = own.axis().squared_length()
  star_error = error(pose, own.star, seen.star)
  head_error = error(pose, own.head, seen.head)
  tail_error = error(pose, own.tail, seen.tail)

  // The star's own error is worth at most one tolerance.
  share_is_at_most(star_error, most, own.axis(), own.axis())

  // So is the head's.
  share_is_at_most(head_error, most, own.side(own.tail, own.star), own.axis())

  // So is the tail's, which makes three.
  share_is_at_most(tail_error, most, own.side(own.star, own.head), own.axis())

  of_star = share(star_error, own.axis(), own.axis())
  of_head = share(head_error, own.side(own.tail, own.star), own.axis())
  of_tail = share(tail_error, own.side(own.star, own.head), own.axis())
  sum_is_at_most(of_star, most * size, of_head, most * size)
  sum_is_at_most(of_star.plus(of_head), most * size + most * size, of_tail, most * size)
  pinning_error_is_three_shares(pose, own, seen)
  scaling_keeps_bounds(pinning_error(own, seen), 3 * tolerance * size, pose.divisor)
}

// A copy's star is within three tolerances of where pinning puts it, and so within one more unit of
// a `spot` that's been rounded.
pub proof fn star_is_close(pose: Pose, own: Triangle, seen: Triangle, tolerance: Int, spot: Point) {
  require is_copy_of(pose, own, seen, tolerance), own.is_pinned_near(seen.head, seen.tail, spot)
  claim between(spot, seen.star).is_at_most(3 * tolerance + 1)

  size = own.axis().squared_length()
  rounding = own.pinned_offset(seen.axis()).minus(between(seen.head, spot).scaled(size))
  pinning_error_is_small(pose, own, seen, tolerance)
  difference_is_at_most(rounding, size, pinning_error(own, seen), 3 * tolerance * size)
  prove rounding.minus(pinning_error(own, seen)) == between(spot, seen.star).scaled(size)
  scaling_keeps_bounds(between(spot, seen.star), 3 * tolerance + 1, size)
}
