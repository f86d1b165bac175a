// What it means for some stars to be a copy of a pattern.
import ./exact { Vector, between, vector }
import ./pattern { Pattern }
import ./point { Point }

// The sizes that a copy may have, how far each of its stars may be from its place, and whether a
// mirror image counts.
pub data Matching { min_size: Size, max_size: Size, tolerance: Size, may_mirror: Bool }

// A way to lay a pattern on the sky, which takes a star to `(star * turn + shift) / divisor`. The
// product is that of complex numbers, so it can turn and scale, but can't mirror or stretch. A
// mirrored pose flips the pattern over first.
pub data Pose { turn: Point, shift: Point, divisor: Int, is_mirrored: Bool } where divisor > 0

// Some stars in the sky, in the order of a pattern's stars, and the pose that's meant to fit them.
pub data Figure { stars: List<Point>, pose: Pose }

// This sets a size to about a tenth of a unit, and keeps squared distances within an Int.
const precision = 100_000

// From `star` to where the pose takes `own`, times the divisor.
pub spec fn error(pose: Pose, own: Point, star: Point) -> Vector {
  vector(own)
    .mirrored_if(pose.is_mirrored)
    .times(vector(pose.turn))
    .plus(vector(pose.shift))
    .minus(vector(star).scaled(pose.divisor))
}

pub spec fn lands_within(pose: Pose, own: Point, star: Point, distance: Int) -> Bool {
  error(pose, own, star).is_at_most(distance * pose.divisor)
}

pub spec fn has_stated_size(pattern: Pattern, pose: Pose, matching: Matching) -> Bool {
  axis = between(pattern.stars[pattern.head], pattern.stars[pattern.tail])
    .mirrored_if(pose.is_mirrored)
    .times(vector(pose.turn))
  axis.is_at_least(matching.min_size * pose.divisor)
    and axis.is_at_most(matching.max_size * pose.divisor)
}

// The pose has a stated size, and takes each of the pattern's stars close to a star of its own.
pub spec fn is_copy(stars: [Point], pattern: Pattern, pose: Pose, matching: Matching) -> Bool {
  stars.size == pattern.stars.size
    and stars.all_distinct(star => star)
    and has_stated_size(pattern, pose, matching)
    and (matching.may_mirror or not pose.is_mirrored)
    and every i in 0..stars.size {
      lands_within(pose, pattern.stars[i], stars[i], matching.tolerance)
    }
}

pub spec fn are_among(stars: [Point], others: [Point]) -> Bool {
  every star in stars { others.has(star) }
}

pub spec fn Figure.is_copy_among(self, sky: [Point], pattern: Pattern, matching: Matching) -> Bool {
  is_copy(@stars, pattern, @pose, matching) and are_among(@stars, sky)
}

// Turns the pattern by `angle` radians, and puts its anchors about `size` apart around `center`.
pub fn Pose.new(
  pattern: Pattern,
  center: Point,
  size: F64,
  angle: F64,
  is_mirrored: Bool = false,
) -> Pose {
  scale = size * F64(precision) / F64(pattern.squared_size()).sqrt()
  turn = Point.polar(scale, angle)
  anchors = pattern.stars[pattern.head].plus(pattern.stars[pattern.tail])
  middle = anchors.mirrored_if(is_mirrored).times(turn).divided(2)
  Pose { turn, shift: center.scaled(precision).minus(middle), divisor: precision, is_mirrored }
}

// Takes two different stars of a pattern exactly to `from` and `to`.
pub fn Pose.pinned(first: Point, second: Point, from: Point, to: Point, is_mirrored: Bool) -> Pose {
  divisor = second.squared_distance(first)
  turn = to.minus(from).times(second.minus(first).mirrored_if(is_mirrored).mirrored())
  shift = from.scaled(divisor).minus(first.mirrored_if(is_mirrored).times(turn))
  Pose { turn, shift, divisor, is_mirrored }
}

fn Pose.turned(self, own: Point) -> Point { own.mirrored_if(@is_mirrored).times(@turn) }

// Returns where the pose takes one of the pattern's own stars, to the nearest whole unit.
pub fn Pose.place(self, own: Point) -> Point { @turned(own).plus(@shift).divided(@divisor) }

pub fn Pose.puts_within(self, own: Point, star: Point, distance: Size) -> Bool {
  claim result == lands_within(self, own, star, distance)

  @turned(own).plus(@shift).is_within(star.scaled(@divisor), distance * @divisor)
}

pub fn Pose.has_allowed_size(self, pattern: Pattern, matching: Matching) -> Bool {
  claim result == has_stated_size(pattern, self, matching)

  @turned(pattern.axis()).has_length_in(matching.min_size * @divisor, matching.max_size * @divisor)
}

pub fn Pose.fits(self, stars: [Point], pattern: Pattern, matching: Matching) -> Bool {
  claim result == is_copy(stars, pattern, self, matching)

  if @is_mirrored and not matching.may_mirror { return false }
  if stars.size != pattern.stars.size or not @has_allowed_size(pattern, matching) { return false }
  for i, star in stars {
    if stars[..i].has(star) or not @puts_within(pattern.stars[i], star, matching.tolerance) {
      return false
    }
  }

  true
}
