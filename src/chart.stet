// Draws the round star chart, with or without its solution.
import markup
import math { tau }
import random
import ./dotted
import ./exact { between }
import ./ink { Dots, Pen, Spot, Theme }
import ./magnitude { Brightness }
import ./pattern { Pattern }
import ./point { Point }
import ./pose { Figure }
import ./puzzle { Puzzle }
import ./rules { sky_radius }
import ./sky { Decoy, Hidden }

pub const center = Point(580, 570)
const rim = sky_radius + 22

// One field star in this many is as bright as an anchor.
const bright_odds = 10

// An answer's number is this far from one of its stars, and more than `ring_room` from any empty
// place. That's enough even for three digits, which are wider than their badge.
const badge_distance = 31.0
const ring_room = 23

pub type View = sky | key

pub fn draw(puzzle: Puzzle, view: View, theme: Theme) -> Html {
  solution: List<Html> = match view {
    :sky => []
    :key => draw_solution(puzzle, theme)
  }

  """
    {draw_dial(theme)}{solution}<g id="stars">\n{draw_stars(puzzle, theme)}</g>\n
    """
}

fn draw_stars(puzzle: Puzzle, theme: Theme) -> List<Html> {
  dots = dots_for(puzzle)
  puzzle.stars.map(star => ink.star(on_page(star), brightness(star, puzzle), dots, theme))
}

// All the stars share one set of dots, or else an atlas pattern's would stand out from the field.
pub fn dots_for(puzzle: Puzzle) -> Dots {
  if puzzle.uses_atlas() { :distinct } else { :subtle }
}

fn on_page(star: Point) -> Spot { Spot(center.x + star.x, center.y - star.y) }

// A pattern's marks give the eye somewhere to start. A decoy has the same ones as an answer, and
// everything else depends only on where the star is.
fn brightness(star: Point, puzzle: Puzzle) -> Brightness {
  claim every mark: Brightness {
    if is_marked(star, mark, puzzle) { result == mark }
  }

  if planted_mark(star, puzzle) is some(mark) { return mark }

  var rng = random.stream(star.x, star.y)
  if rng.below(bright_odds) == 0 and puzzle.sky.field.has(star) { return :bright }
  [Brightness.dim, :modest, :middling][rng.below(3)]
}

fn planted_mark(star: Point, puzzle: Puzzle) -> Brightness? {
  claim every mark: Brightness { (result == mark) == is_marked(star, mark, puzzle) }

  for hidden in puzzle.sky.hidden {
    if hidden.answer.stars.find(star) is some(part) {
      proof has_one_mark(puzzle, hidden, hidden.answer, part)
      return hidden.pattern.mark(part)
    }

    for decoy in hidden.decoys {
      if decoy.figure.stars.find(star) is some(part) {
        proof has_one_mark(puzzle, hidden, decoy.figure, part)
        return hidden.pattern.mark(part)
      }
    }
  }

  none
}

fn draw_dial(theme: Theme) -> Html {
  middle = Spot(center.x, center.y)
  var marks: List<Html> = [ink.ring(middle, rim + 14), ink.ring(middle, rim)]
  for degrees in 0..360 by 5 {
    length = if degrees % 30 == 0 { 14 } else { 6 }
    marks.push("""
      <path d="M{center.x + rim} {center.y}h{length}" transform="rotate({degrees} {center.x} {center.y})"/>\n
      """)
  }

  ink.group("dial", Pen { color: theme.frame, width: "1.5", fill: theme.sky }, marks)
}

fn draw_solution(puzzle: Puzzle, theme: Theme) -> List<Html> {
  var decoys = List<Html>(), answers = List<Html>()
  for index, hidden in puzzle.sky.hidden {
    color = theme.accent(index)
    for decoy in hidden.decoys { decoys.push(draw_decoy(decoy, hidden, color)) }
    answers.push(draw_answer(hidden, color))
  }

  spots = badge_spots(puzzle)
  decoys + answers + List.filled_by(spots.size, i => ink.badge(on_page(spots[i]), i, theme))
}

fn draw_answer(hidden: Hidden, color: Str) -> Html {
  stars = hidden.answer.stars.map(on_page)
  marks = ink.stick_figure(stars, hidden.pattern.lines) + stars.map(star => ink.ring(star, 12))
  ink.group("answer", Pen { color, width: "2.5" }, marks)
}

// A small ring marks the empty place, on a line from the stray star.
fn draw_decoy(decoy: Decoy, hidden: Hidden, color: Str) -> Html {
  stars = decoy.figure.stars.map(on_page)
  place = on_page(decoy.empty_place(hidden.pattern))
  lines = hidden.pattern.lines
  offsets = dotted.offsets(decoy.figure.stars, lines)
  marks = List.filled_by(
    lines.size,
    i => ink.line(stars[lines[i].from], stars[lines[i].to], offsets[i]),
  ) + hidden.pattern.lone_stars().map(i => dotted_ring(stars[i], color))
  Html.join([
    ink.group("decoy", dotted.pen(color), marks),
    ink.group("miss", Pen { color }, [ink.line(stars[decoy.stray], place), ink.ring(place, 5)]),
  ])
}

// It clears a bright star's points, and has room for 16 dots with no seam.
fn dotted_ring(star: Spot, color: Str) -> Html {
  ink.group("lone", Pen { color, width: "2", dashes: "0.5 5" }, [ink.ring(star, 14)])
}

// Returns where each answer's number goes.
fn badge_spots(puzzle: Puzzle) -> List<Point> {
  // No number hides any part of a small ring. A badge's radius is 13, and a ring's ink reaches 5.5.
  claim result.size == puzzle.sky.hidden.size and every spot in result {
    every hidden in puzzle.sky.hidden {
      every decoy in hidden.decoys {
        not between(decoy.empty_place(hidden.pattern), spot).is_at_most(19)
      }
    }
  }

  places = puzzle.sky.hidden.flat_map(hidden => {
    hidden.decoys.map(decoy => decoy.empty_place(hidden.pattern))
  })

  var spots = List<Point>(), taken = copy puzzle.stars
  for hidden in puzzle.sky.hidden {
    spot = badge_spot(hidden, taken, places)
    spots.push(spot)
    taken.push(spot)
  }

  spots
}

// Of the spots beside the answer that leave every empty place in view, returns the clearest.
fn badge_spot(hidden: Hidden, taken: [Point], places: [Point]) -> Point {
  claim every place in places { not between(place, result).is_at_most(ring_room) }

  var spots = beyond_anchors(hidden), distance = badge_distance
  loop {
    allowed = spots.filter(spot => spot.is_clear_of(places, ring_room))
    if allowed.max_by(spot => spot.squared_clearance(taken)) is some(best) { return best }

    // Empty places have all of those, so look around each star, and farther out each time.
    steps = List.filled_by(24, i => Point.polar(distance, F64(i) * tau / 24.0))
    spots = hidden.answer.stars.flat_map(star => steps.map(step => star.plus(step)))
    distance += 3.0
  }
}

// None of the answer's own lines can be at these spots.
fn beyond_anchors(hidden: Hidden) -> List<Point> {
  head = hidden.answer.stars[hidden.pattern.head]
  tail = hidden.answer.stars[hidden.pattern.tail]
  var spots = List<Point>()
  for (anchor, other) in [(head, tail), (tail, head)] {
    outward = F64(anchor.y - other.y).atan2(F64(anchor.x - other.x))
    for swing in [0.0, -0.6, 0.6, -1.2, 1.2] {
      spots.push(anchor.plus(Point.polar(badge_distance, outward + swing)))
    }
  }

  spots
}

// The puzzles have the same stars, the same field and the same marked stars, and both or neither
// use an atlas. They may differ in their patterns, in which stars belong together, and in which
// figures are the answers.
spec fn differ_only_in_solution(a: Puzzle, b: Puzzle) -> Bool {
  a.stars == b.stars and a.uses_atlas() == b.uses_atlas() and every star in a.stars {
    a.sky.field.has(star) == b.sky.field.has(star)
      and every mark: Brightness { is_marked(star, mark, a) == is_marked(star, mark, b) }
  }
}

spec fn is_marked(star: Point, mark: Brightness, puzzle: Puzzle) -> Bool {
  any hidden in puzzle.sky.hidden {
    is_marked_in(star, mark, hidden.answer, hidden.pattern)
      or any decoy in hidden.decoys { is_marked_in(star, mark, decoy.figure, hidden.pattern) }
  }
}

// An atlas pattern marks all of its stars, and any other marks its anchors.
spec fn is_marked_in(star: Point, mark: Brightness, figure: Figure, pattern: Pattern) -> Bool {
  if pattern.atlas is some(atlas) {
    any part in 0..figure.stars.size {
      figure.stars[part] == star and atlas.marks.get(part) == mark
    }
  } else {
    mark is :bright
      and (figure.stars.get(pattern.head) == star or figure.stars.get(pattern.tail) == star)
  }
}

// Figures share no stars, so no star can be given two marks.
proof fn has_one_mark(puzzle: Puzzle, hidden: Hidden, figure: Figure, part: Size) {
  require puzzle.sky.hidden.has(hidden), hidden.has_figure(figure), part < figure.stars.size
  claim every i, star in figure.stars {
    if star == figure.stars[part] { i == part }
  }

  claim every mark: Brightness {
    is_marked(figure.stars[part], mark, puzzle)
      == is_marked_in(figure.stars[part], mark, figure, hidden.pattern)
  }

  prove puzzle.stars.all_distinct(each => each)

  sky.has_one_role(puzzle.sky, hidden, figure, figure.stars[part])
}

// Nothing in the sky's chart, not even in its source, tells an answer from a decoy.
pub proof fn chart_hides_the_solution(a: Puzzle, b: Puzzle, theme: Theme) {
  require differ_only_in_solution(a, b)
  claim if draw(a, :sky, theme) returns first and draw(b, :sky, theme) returns second {
    identical(first, second)
  }

  prove every star in a.stars { brightness(star, a) == brightness(star, b) }
}

// Unless it's bright or from an atlas, a star looks the same whether it's in an answer, a decoy or
// the field.
pub proof fn size_is_no_hint(star: Point, a: Puzzle, b: Puzzle) {
  require every mark: Brightness {
    if is_marked(star, mark, a) or is_marked(star, mark, b) { mark is :bright }
  }

  claim if brightness(star, a) returns first and brightness(star, b) returns second {
    first == second or first is :bright or second is :bright
  }
}
