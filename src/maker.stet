// Makes a puzzle: plants the answers, then the decoys, and then fills in the field.
import math { tau }
import random { Rng }
import ./pattern { Pattern }
import ./point { Point }
import ./pose { Figure, Pose }
import ./puzzle { Puzzle, check_miss, has_room }
import ./rules { Rules, page_reach, sky_radius }
import ./search { lookalikes }
import ./sky { Decoy, Hidden, Sky }

// How many random places are tried for one answer or decoy, and how many of those may turn out to
// make an accidental copy, before the maker gives up.
const max_placings = 20_000
const max_clashes = 200

// An answer tries to keep this far from the others, so that the key isn't a tangle. It settles for
// less as its tries go by.
const elbow_room = 135

// The field grows by this many tries at a time, until so many rounds in a row have added nothing.
const stars_per_round = 40
const max_idle_rounds = 25

// `decoys` is how many each pattern gets.
pub data Order { patterns: List<Pattern>, decoys: Size, field: Size, rules: Rules }

// `removed` counts the field stars that were removed to break up accidental copies.
pub data Made { puzzle: Puzzle, removed: Int }

pub type Obstacle =
  | no_room(pattern: Text)
  | no_room_for_decoy(pattern: Text)
  | clash(planted: Text, repeated: Text)
  | field_is_full(stars: Int)

type Maker { rules: Rules, rng: Rng, sky: Sky = Sky {} }

pub spec fn meets(puzzle: Puzzle, order: Order) -> Bool {
  puzzle.rules == order.rules
    and puzzle.sky.field.size == order.field
    and puzzle.sky.hidden.size == order.patterns.size
    and every i, hidden in puzzle.sky.hidden {
      hidden.pattern == order.patterns[i] and hidden.decoys.size == order.decoys
    }
}

pub fn make(order: Order, take rng: Rng) -> Made uses nothing {
  // The order is met in full, or refused.
  claim if succeeds { meets(result.puzzle, order) }

  var maker = Maker { rules: order.rules, rng }
  for i, pattern in order.patterns {
    invariant maker.sky.hidden.size == i and every j, hidden in maker.sky.hidden {
      hidden.pattern == order.patterns[j] and hidden.decoys.is_empty()
    }

    maker.plant_answer(pattern, order.patterns[i + 1..])
  }

  for i in 0..order.patterns.size {
    for planted in 0..order.decoys {
      invariant has_decoys_up_to(maker.sky, order, i, planted)

      maker.plant_decoy(i)
    }
  }

  removed = maker.fill_field(order.field)
  puzzle = Puzzle(maker.sky, order.rules) else panic("the finished sky breaks a rule")
  Made { puzzle, removed }
}

// The patterns before `index` have all their decoys, that one has `planted`, and the rest have
// none.
spec fn has_decoys_up_to(sky: Sky, order: Order, index: Int, planted: Int) -> Bool {
  sky.hidden.size == order.patterns.size and every i, hidden in sky.hidden {
    hidden.pattern == order.patterns[i]
      and hidden.decoys.size
        == if i < index { order.decoys } else if i == index { planted } else { 0 }
  }
}

fn Maker.plant_answer(edit self, pattern: Pattern, waiting: [Pattern]) {
  claim @sky.field == old @sky.field
  claim if succeeds {
    @sky.hidden.last() is some(added)
      and @sky.hidden == old @sky.hidden + [added]
      and added.pattern == pattern
      and added.decoys.is_empty()
  }

  is_mirrored = @toss_for_mirror(pattern)
  sky = first_clean_sky(pattern.name, waiting, copy @rules, placing => {
    answer = try @random_answer(pattern, is_mirrored, room: max(elbow_room - placing / 4, 0))
    var tried = copy @sky
    tried.hidden.push(Hidden { pattern, answer })
    tried
  })

  @sky = sky else fail Obstacle.no_room(pattern.name)
}

fn Maker.plant_decoy(edit self, index: Size) {
  claim @sky.field == old @sky.field and @sky.hidden.size == old @sky.hidden.size
  claim if succeeds {
    every i, was in old @sky.hidden {
      @sky.hidden[i].pattern == was.pattern
        and @sky.hidden[i].decoys.size == was.decoys.size + if i == index { 1 } else { 0 }
    }
  }

  pattern = @sky.hidden[index].pattern
  is_mirrored = @toss_for_mirror(pattern)
  sky = first_clean_sky("a decoy of {pattern.name}", [], copy @rules, _ => {
    decoy = try @random_decoy(pattern, is_mirrored)
    var tried = copy @sky
    tried.hidden[index].decoys.push(decoy)
    tried
  })

  @sky = sky else fail Obstacle.no_room_for_decoy(pattern.name)
}

// An accident among planted stars couldn't be broken up, so this tries places for a figure until
// one makes none. `try_place` is told how many tries went before, and returns the sky with the
// figure added, or none if it didn't fit. If the tries run out, this returns none too.
fn first_clean_sky(
  planted: Str,
  waiting: [Pattern],
  rules: Rules,
  try_place: fn(Int) -> Sky?,
) -> Sky? {
  var clashes = 0
  for placing in 0..max_placings {
    sky = try_place(placing) else continue
    repeated = repeated_pattern(sky, waiting, rules) else return sky
    clashes += 1
    if clashes == max_clashes { fail Obstacle.clash(planted, repeated) }
  }

  none
}

// Names a pattern that's in the sky by accident. Those in `waiting` have no answers yet.
fn repeated_pattern(sky: Sky, waiting: [Pattern], rules: Rules) -> Text? {
  stars = sky.stars()
  for hidden in sky.hidden {
    if not hidden.accidents(stars, rules.matching()).is_empty() { return hidden.pattern.name }
  }

  for pattern in waiting {
    if not lookalikes(stars, pattern, rules.matching()).is_empty() { return pattern.name }
  }

  none
}

// This is tossed once for a figure, and not for each place that's tried, so the chance stays even
// if one way over is harder to place. A figure that can't be flipped draws nothing, so that old
// seeds still make their skies.
fn Maker.toss_for_mirror(edit self, pattern: Pattern) -> Bool {
  @rules.may_flip(pattern) and @rng.chance(0.5)
}

// Returns none if rounding took the size out of range.
fn Maker.random_figure(edit self, pattern: Pattern, is_mirrored: Bool) -> Figure? {
  size = F64(@rules.min_size) + @rng.float() * F64(@rules.max_size - @rules.min_size)

  // Any farther out, one of the anchors would be past the edge at every angle.
  farthest = (F64(sky_radius * sky_radius) - size * size / 4.0).sqrt()
  center = Point.random(edit @rng, farthest)
  pose = Pose(pattern, center, size, @rng.float() * tau, is_mirrored)
  if not pose.has_allowed_size(pattern, @rules.matching()) { return none }
  Figure { stars: pattern.stars.map(own => pose.place(own)), pose }
}

// Returns none unless the answer fits, and is more than `room` from every star that's planted.
fn Maker.random_answer(edit self, pattern: Pattern, is_mirrored: Bool, room: Size) -> Figure? {
  answer = try @random_figure(pattern, is_mirrored)
  others = @sky.stars()
  if not has_room(answer.stars, others) { return none }
  if answer.stars.all(star => star.is_clear_of(others, room)) { answer } else { none }
}

// Returns none unless the decoy has room, misses visibly and spoils no earlier decoy.
fn Maker.random_decoy(edit self, pattern: Pattern, is_mirrored: Bool) -> Decoy? {
  figure = try @random_figure(pattern, is_mirrored)
  var decoy = Decoy { figure, stray: @rng.below(pattern.stars.size) }
  distance = F64(@rules.miss) * (1.0 + @rng.float() / 2.0)
  place = decoy.empty_place(pattern)
  decoy.figure.stars[decoy.stray] = place.plus(Point.polar(distance, @rng.float() * tau))

  // The empty place may be outside the sky, but the key has to be able to show it.
  if max(place.x.abs(), place.y.abs()) > page_reach { return none }

  stars = decoy.figure.stars
  others = @sky.stars()
  if not has_room(stars, others) or stars.any(star => @spoils_decoy(star)) { return none }
  if check_miss(decoy, pattern, others + stars, @rules) { decoy } else { none }
}

fn Maker.spoils_decoy(self, star: Point) -> Bool {
  @sky.hidden.any(hidden => {
    hidden.decoys.any(decoy => decoy.is_spoiled_by(star, hidden.pattern, @rules.miss))
  })
}

// Returns how many stars had to be removed on the way.
fn Maker.fill_field(edit self, wanted: Size) -> Int {
  require @sky.field.size <= wanted
  claim @sky.hidden == old @sky.hidden
  claim if succeeds { @sky.field.size == wanted }

  var removed = 0, idle_rounds = 0
  while @sky.field.size < wanted {
    size_before = @sky.field.size

    // After a round that added nothing, look everywhere, and try more stars than are needed.
    is_stuck = idle_rounds > 0
    for _ in 0..stars_per_round {
      others = @sky.stars()
      star = if is_stuck { any_spot(edit @rng) } else { open_spot(others, edit @rng) }
      if has_room([star], others) and not @spoils_decoy(star) { @sky.field.push(star) }
      if @sky.field.size == wanted and not is_stuck { break }
    }

    removed += @sky.break_up_accidents(@rules.matching())
    @sky.field.truncate(wanted)
    idle_rounds = if @sky.field.size > size_before { 0 } else { idle_rounds + 1 }
    if idle_rounds == max_idle_rounds { fail Obstacle.field_is_full(@sky.field.size) }
  }

  removed
}

fn any_spot(edit rng: Rng) -> Point { Point.random(edit rng, F64(sky_radius)) }

// Takes the emptiest of three random spots. In a purely random field, the planted stars would stand
// out as clumps.
fn open_spot(others: [Point], edit rng: Rng) -> Point {
  var best = any_spot(edit rng)
  for _ in 1..3 {
    spot = any_spot(edit rng)
    if spot.squared_clearance(others) > best.squared_clearance(others) { best = spot }
  }

  best
}
