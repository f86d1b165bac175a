// A finished sky. The only way to get one is through a check that it keeps the rules.
import ./exact { between, vector }
import ./pattern { Pattern }
import ./point { Point }
import ./pose { Figure, Matching, has_stated_size, lands_within }
import ./refit { has_closer_fit }
import ./rules { Rules, sky_radius, star_gap }
import ./search { lookalikes }
import ./sky { Decoy, Hidden, Sky }

pub type Puzzle {
  pub readonly sky: Sky,
  pub readonly stars: List<Point>,
  pub readonly rules: Rules,
}
  claim every hidden in @sky.hidden { is_fair(hidden, @stars, @rules) }

  // No answer or decoy is mirrored unless the sheet says so, and a real constellation's never is.
  claim every hidden in @sky.hidden {
    if not @rules.may_mirror or hidden.pattern.atlas is not none { is_as_drawn(hidden) }
  }

  // The stars to draw are those that were planted, with none added or left out.
  claim is_permutation(@stars, @sky.planted())

  // They're listed by position, so their order gives nothing away.
  claim every i in 0..@stars.size {
    every j in 0..i { (@stars[j].x, @stars[j].y) <= (@stars[i].x, @stars[i].y) }
  }

  // So no two figures share a star, either.
  claim are_spread_out(@stars)

// Every star is inside the sky, and more than 16 from every other.
spec fn are_spread_out(stars: [Point]) -> Bool {
  every i in 0..stars.size {
    vector(stars[i]).is_at_most(500)
      and every j in 0..i { not between(stars[j], stars[i]).is_at_most(16) }
  }
}

// The claims spell out their own limits. If they called the check's helpers, a slip in one of those
// would weaken the check and its claim together.
spec fn as_stated(rules: Rules) -> Matching {
  Matching {
    min_size: rules.min_size,
    max_size: rules.max_size,
    tolerance: rules.tolerance,
    may_mirror: rules.may_mirror,
  }
}

spec fn twice_as_loose(rules: Rules) -> Matching {
  Matching {
    min_size: 0,
    max_size: 1000,
    tolerance: 2 * rules.tolerance,
    may_mirror: rules.may_mirror,
  }
}

// A bright star's dot has a radius of 5. Whatever the tolerance, a pattern that comes this close to
// every star looks like a fit.
spec fn as_it_looks(rules: Rules) -> Matching {
  Matching { min_size: 0, max_size: 1000, tolerance: 5, may_mirror: rules.may_mirror }
}

spec fn is_fair(hidden: Hidden, stars: [Point], rules: Rules) -> Bool {
  hidden.answer.is_copy_among(stars, hidden.pattern, as_stated(rules))
    and hidden.is_only_copy(stars, as_stated(rules))
    and every decoy in hidden.decoys {
      is_tempting(decoy, hidden.pattern, stars, rules)
        and misses_visibly(decoy, hidden.pattern, stars, rules)
    }
}

spec fn is_as_drawn(hidden: Hidden) -> Bool {
  not hidden.answer.pose.is_mirrored
    and every decoy in hidden.decoys { not decoy.figure.pose.is_mirrored }
}

// The decoy is in the sky at a stated size, and all but one of its stars are in place.
spec fn is_tempting(decoy: Decoy, pattern: Pattern, stars: [Point], rules: Rules) -> Bool {
  decoy.figure.stars.size == pattern.stars.size
    and has_stated_size(pattern, decoy.figure.pose, as_stated(rules))
    and every i, star in decoy.figure.stars {
      stars.has(star)
        and (i == decoy.stray
          or lands_within(decoy.figure.pose, pattern.stars[i], star, rules.tolerance))
    }
}

// Neither the stray star nor any other is near the empty place, and no other pose comes close.
pub spec fn misses_visibly(decoy: Decoy, pattern: Pattern, stars: [Point], rules: Rules) -> Bool {
  decoy.stray < pattern.stars.size
    and every star in stars {
      not lands_within(decoy.figure.pose, pattern.stars[decoy.stray], star, rules.miss)
    }
    and every figure: Figure {
      not figure.is_copy_among(decoy.figure.stars, pattern, twice_as_loose(rules))
    }
    and every figure: Figure {
      not figure.is_copy_among(decoy.figure.stars, pattern, as_it_looks(rules))
    }
}

// Returns none if the sky breaks a rule.
pub fn Puzzle.new(take sky: Sky, rules: Rules) -> Puzzle? {
  claim if result is some(puzzle) { puzzle.sky == old sky and puzzle.rules == rules }

  // In the order of planting, the answers would be the first stars in the picture's source.
  stars = sky.stars().sorted_by(star => (star.x, star.y))
  if not has_room(stars, []) { return none }
  for hidden in sky.hidden {
    if has_mirror_image(hidden) and not rules.may_flip(hidden.pattern) { return none }
    if not check_hidden(hidden, stars, rules) { return none }
  }

  Puzzle { sky, stars, rules }
}

pub fn Puzzle.uses_atlas(self) -> Bool {
  @sky.hidden.any(hidden => hidden.pattern.atlas is not none)
}

fn has_mirror_image(hidden: Hidden) -> Bool {
  hidden.answer.pose.is_mirrored or hidden.decoys.any(decoy => decoy.figure.pose.is_mirrored)
}

fn check_hidden(hidden: Hidden, stars: [Point], rules: Rules) -> Bool {
  claim if result { is_fair(hidden, stars, rules) }

  for decoy in hidden.decoys {
    if not check_tempting(decoy, hidden.pattern, stars, rules) { return false }
    if not check_miss(decoy, hidden.pattern, stars, rules) { return false }
  }

  hidden.answer.pose.fits(hidden.answer.stars, hidden.pattern, rules.matching())
    and hidden.answer.stars.all(star => stars.has(star))
    and hidden.accidents(stars, rules.matching()).is_empty()
}

fn check_tempting(decoy: Decoy, pattern: Pattern, stars: [Point], rules: Rules) -> Bool {
  claim result == is_tempting(decoy, pattern, stars, rules)

  pose = decoy.figure.pose
  if decoy.figure.stars.size != pattern.stars.size { return false }
  for i, star in decoy.figure.stars {
    if not stars.has(star) { return false }
    if i != decoy.stray and not pose.puts_within(pattern.stars[i], star, rules.tolerance) {
      return false
    }
  }

  pose.has_allowed_size(pattern, rules.matching())
}

pub fn check_miss(decoy: Decoy, pattern: Pattern, stars: [Point], rules: Rules) -> Bool {
  require decoy.stray < pattern.stars.size
  claim if result { misses_visibly(decoy, pattern, stars, rules) }

  for star in stars {
    if decoy.is_spoiled_by(star, pattern, rules.miss) { return false }
  }

  lookalikes(decoy.figure.stars, pattern, rules.lenient_matching()).is_empty()
    and not has_closer_fit(decoy, pattern, rules)
}

// Whether the new stars are all inside the sky, and clear of each other and of the others.
pub fn has_room(stars: [Point], others: [Point]) -> Bool {
  claim if result { are_spread_out(stars) }

  for i, star in stars {
    if not star.has_length_in(0, sky_radius) { return false }
    if not star.is_clear_of(stars[..i], star_gap) or not star.is_clear_of(others, star_gap) {
      return false
    }
  }

  true
}
