// Reads supplied patterns. Each line has a name and a drawing:
//
//     Northern Cross: 0,6 0,3 0,-5 / -4,2 0,3 4,4
//
// The pen goes from star to star, and lifts at a slash. A star that's named again is the same star.
import vectors { Vec2, vec2 }
import ./pattern { Line, Pattern, min_stars }
import ./point { Point }

// A drawing may use any unit. It's scaled to this many across, and rounded to whole numbers.
const resolution = 10_000.0

pub table Problem  | message: Str {
  no_name          | "expected a name, a colon and some stars, as in Kite: 0,0 2,3 0,4 -1,3"
  two_drawings     | "each pattern needs a line of its own, with no colon among its stars"
  repeated_name    | "an earlier pattern has the same name"
  bad_star         | "each star has to be two numbers with only a comma between them, as in 2,-3.5"
  too_few_stars    | "a pattern needs at least three different stars"
  too_close        | "two stars are too close together to tell apart"
  too_wide         | "the stars are too far apart to measure"
  bad_ascension    | "a right ascension has to be like 5h32m00.4s, 5h36.2m or 5.679h"
  bad_declination  | "a declination has to be like -0d17m57.5s, +1d12.5m or 1.94d"
  too_many_hours   | "a right ascension's hours have to be under 24"
  too_many_minutes | "an angle's minutes have to be under 60"
  too_many_seconds | "an angle's seconds have to be under 60"
  past_a_pole      | "a declination has to be from -90 to +90 degrees"
}

pub data BadLine { number: Int, problem: Problem }

pub fn parse(text: Str) -> List<Pattern> {
  var patterns = List<Pattern>()
  for index, line in text.replace("\r\n", "\n").replace("\r", "\n").lines() {
    if line.is_blank() or line.trim().starts_with("#") { continue }

    number = index + 1
    pattern = parse_pattern(line) catch problem { fail BadLine { number, problem } }
    if patterns.any(earlier => earlier.name == pattern.name) {
      fail BadLine { number, problem: :repeated_name }
    }

    patterns.push(pattern)
  }

  patterns
}

fn parse_pattern(text: Str) -> Pattern {
  (name, some(drawing)) = text.cut_last(':') else fail Problem.no_name
  if name.is_blank() { fail Problem.no_name }
  if has_drawing(name) { fail Problem.two_drawings }

  var stars = List<Vec2<F64>>(), lines = List<Line>()
  for stroke in drawing.split('/') {
    var pen: Size? = none
    for word in stroke.words() {
      star = parse_star(word) else fail Problem.bad_star
      to = stars.find(star) else stars.size
      if to == stars.size { stars.push(star) }
      if pen is some(from) and from != to { lines.push(Line { from, to }) }
      pen = to
    }
  }

  if stars.size < min_stars { fail Problem.too_few_stars }
  Pattern(name.trim(), to_whole_numbers(stars), lines) else fail Problem.too_close
}

fn has_drawing(text: Str) -> Bool {
  text.cut(':').1 is some(rest) and rest.words().any(word => parse_star(word) is not none)
}

fn parse_star(word: Str) -> Vec2<F64>? {
  (x, some(y)) = word.cut(',') else return none
  star = vec2(try x.to_float(), try y.to_float())
  if star.x.is_finite() and star.y.is_finite() { star } else { none }
}

// The stars have to be in at least two different places.
fn to_whole_numbers(stars: [Vec2<F64>]) -> List<Point> {
  var low = stars[0], high = stars[0]
  for star in stars {
    low = vec2(min(low.x, star.x), min(low.y, star.y))
    high = vec2(max(high.x, star.x), max(high.y, star.y))
  }

  extent = max(high.x - low.x, high.y - low.y)
  if not extent.is_finite() { fail Problem.too_wide }
  stars.map(star => {
    Point.rounded((star.x - low.x) / extent * resolution, (star.y - low.y) / extent * resolution)
  })
}
