// Places the dots of a decoy's lines, so that none fills the gaps of another that it runs along.
import graph { UnionFind }
import ./ink { Coordinate, Pen }
import ./pattern { Line }
import ./point { Point }

const dot = 2
const gap = 5

// A line passes over a star that's this near it.
const reach = 4

pub fn pen(color: Str) -> Pen { Pen { color, dashes: "{dot} {gap}" } }

// Returns, for each line, how far into its dots it has to start.
pub fn offsets(stars: [Point], lines: [Line]) -> List<Coordinate> {
  // Lines that pass over the same two stars run along each other, and all follow the first's dots.
  passed =
    lines.map(line => stars.filter(star => passes_over(stars[line.from], stars[line.to], star)))
  var runs = UnionFind()
  for i, own in passed {
    for j, other in passed[..i] {
      if own.count(star => other.has(star)) >= 2 { _ = runs.union(i, j) }
    }
  }

  firsts = runs.labels(lines.size)
  List.filled_by(lines.size, i => offset(stars, lines[i], lines[firsts[i]]))
}

fn passes_over(from: Point, to: Point, star: Point) -> Bool {
  step = to.minus(from)
  seen = star.minus(from).times(step.mirrored())
  0 <= seen.x <= step.squared_length() and seen.y.pow(2) <= reach.pow(2) * step.squared_length()
}

// Returns the offset that puts a line's dots on those of the first in its run.
fn offset(stars: [Point], line: Line, first: Line) -> Coordinate {
  step = stars[line.to].minus(stars[line.from])
  lead = stars[line.from].minus(stars[first.from])
  distance = F64(lead.squared_length()).sqrt()
  along = if goes_against(lead, step) { -distance } else { distance }

  // A line that goes the other way meets each dot at its far end.
  is_opposite = goes_against(stars[first.to].minus(stars[first.from]), step)
  start = if is_opposite { along + F64(dot) } else { along }
  period = F64(dot + gap)
  Coordinate.from_float(start - (start / period).floor() * period, :half_even)
    else panic("it's less than the period")
}

fn goes_against(a: Point, b: Point) -> Bool { a.x * b.x + a.y * b.y < 0 }
