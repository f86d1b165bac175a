// Reads supplied patterns. Each line has a name and a drawing:
//
//     Northern Cross: 0,6 0,3 0,-5 / -4,2 0,3 4,4
//     Belt: 5h32m00.4s,-0d17m57s,2.2 5h36.2m,-1d12m,1.7 5.679h,-1.94d,1.8
//
// The pen goes from star to star, and lifts at a slash. A star that's named again is the same star.
import vectors { Vec2, vec2 }
import ./atlas { AtlasStar }
import ./magnitude
import ./pattern { Atlas, Line, Pattern, min_stars }
import ./point { Point }
import ./problem { Problem }
import ./sphere { Degrees }

// A drawing may use any unit. It's scaled to this many across, and rounded to whole numbers.
const resolution = 10_000.0

const max_span: Degrees = 90

// Across fewer degrees than this, rounding errors would bend the shape, or even mirror it.
const smallest_shape = 1e-9

pub data BadLine { number: Int, problem: Problem }

pub fn parse(text: Str) -> List<Pattern> {
  var patterns = List<Pattern>()
  for index, line in text.replace("\r\n", "\n").replace("\r", "\n").lines() {
    if line.is_blank() or line.trim().starts_with("#") { continue }

    number = index + 1
    pattern = parse_pattern(line) catch problem { fail BadLine { number, problem } }
    if patterns.any(earlier => earlier.name == pattern.name) {
      fail BadLine { number, problem: :repeated_name }
    }

    patterns.push(pattern)
  }

  patterns
}

fn parse_pattern(text: Str) -> Pattern {
  (name, some(drawing)) = text.cut_last(':') else fail Problem.no_name
  if name.is_blank() { fail Problem.no_name }
  if has_star_after_colon(name, is_any_star) { fail problem_with_joined_lines(name, drawing) }
  if is_atlas_drawing(drawing) { return parse_atlas_drawing(name.trim(), drawing) }
  parse_flat_drawing(name.trim(), drawing)
}

// A name may have a colon, but a star after it means that two lines were joined.
fn has_star_after_colon(name: Str, is_star: fn(Str) -> Bool) -> Bool {
  rest = name.cut(':').1 else return false
  rest.replace("/", " ").words().any(word => is_star(word))
}

// Such a line is always refused, so this only chooses the message. If just atlas stars come before
// an x,y drawing, a mistake in that drawing is reported first.
fn problem_with_joined_lines(name: Str, drawing: Str) -> Problem {
  if not has_star_after_colon(name, is_flat_star) and not is_atlas_drawing(drawing) {
    _ = parse_flat_drawing(name, drawing) catch problem { return problem }
  }

  :two_drawings
}

fn is_atlas_drawing(drawing: Str) -> Bool { drawing.words().any(atlas.has_angle) }

fn is_flat_star(word: Str) -> Bool { parse_flat_star(word) is not none }

fn is_any_star(word: Str) -> Bool { is_flat_star(word) or atlas.is_star(word) }

fn parse_flat_drawing(name: Str, drawing: Str) -> Pattern {
  var stars = List<Vec2<F64>>()
  lines = follow_pen(drawing, word => {
    star = parse_flat_star(word) else fail Problem.bad_star
    position = stars.find(star) else stars.size
    if position == stars.size { stars.push(star) }
    position
  })

  if stars.size < min_stars { fail Problem.too_few_stars }
  Pattern(name, to_whole_numbers(stars), lines) else fail Problem.too_close
}

fn parse_atlas_drawing(name: Str, drawing: Str) -> Pattern {
  var stars = List<AtlasStar>()
  lines = follow_pen(drawing, word => {
    if is_flat_star(word) { fail Problem.mixed_kinds }
    atlas.find_or_add(edit stars, word)
  })

  if stars.size < min_stars { fail Problem.too_few_stars }
  directions = stars.map(star => star.place.direction())
  widest = sphere.widest_angle(directions)
  span = sphere.to_nearest_tenth(widest)
  if span > max_span { fail Problem.span_too_wide }
  if widest < smallest_shape { fail Problem.too_close }

  flat = to_whole_numbers(sphere.flatten(directions))
  marks = magnitude.marks(stars.map(star => star.magnitude))
  Pattern(name, flat, lines, Atlas { span, marks }) else fail Problem.too_close
}

// `position_of` says which of the pattern's stars a word names.
fn follow_pen(drawing: Str, position_of: fn(Str) -> Size fails Problem) -> List<Line> {
  var lines = List<Line>()
  for stroke in drawing.split('/') {
    var pen: Size? = none
    for word in stroke.words() {
      to = position_of(word)
      if pen is some(from) and from != to { lines.push(Line { from, to }) }
      pen = to
    }
  }

  lines
}

fn parse_flat_star(word: Str) -> Vec2<F64>? {
  (x, some(y)) = word.cut(',') else return none
  star = vec2(try x.to_float(), try y.to_float())
  if star.x.is_finite() and star.y.is_finite() { star } else { none }
}

// The stars have to be in at least two different places.
fn to_whole_numbers(stars: [Vec2<F64>]) -> List<Point> {
  var low = stars[0], high = stars[0]
  for star in stars {
    low = vec2(min(low.x, star.x), min(low.y, star.y))
    high = vec2(max(high.x, star.x), max(high.y, star.y))
  }

  extent = max(high.x - low.x, high.y - low.y)
  if not extent.is_finite() { fail Problem.too_wide }
  stars.map(star => {
    Point.rounded((star.x - low.x) / extent * resolution, (star.y - low.y) / extent * resolution)
  })
}
