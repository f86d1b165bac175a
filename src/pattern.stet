import ./exact { between }
import ./magnitude { Brightness }
import ./point { Point }
import ./sphere { Degrees }

// Any two stars look like any other two, so it takes three to make a shape.
pub const min_stars = 3

// A line of the stick figure, by the positions of its ends in the pattern's stars.
pub data Line { from: Size, to: Size }

// What an atlas says of a pattern besides its shape. The span is its widest angle in the real sky.
pub data Atlas { span: Degrees, marks: List<Brightness> }

// A constellation to look for. Its anchors, `head` and `tail`, are the positions of the two stars
// that are farthest apart, and its size is the distance between them.
pub type Pattern {
  pub readonly name: Text,
  pub readonly stars: List<Point>,
  pub readonly lines: List<Line>,
  pub readonly head: Size,
  pub readonly tail: Size,
  pub readonly atlas: Atlas?,
}
  where head < stars.size,
    tail < stars.size,
    if atlas is some(known) { known.marks.size == stars.size }
  claim is_farthest_pair(@stars, @head, @tail)

  // The search divides by the size.
  claim @stars.size >= 3 and @stars[@head] != @stars[@tail]

  // No two stars are joined twice, either way. One dotted line would fill the other's gaps.
  claim every i, line in @lines {
    every j in 0..i {
      @lines[j] != line and @lines[j] != Line { from: line.to, to: line.from }
    }
  }

pub spec fn is_farthest_pair(stars: [Point], head: Int, tail: Int) -> Bool {
  0 <= head < stars.size and 0 <= tail < stars.size and every a in stars {
    every b in stars {
      between(a, b).squared_length() <= between(stars[head], stars[tail]).squared_length()
    }
  }
}

// Returns none if there are too few stars, or two of them are in the same place.
pub fn Pattern.new(name: Str, stars: [Point], lines: [Line], atlas: Atlas? = none) -> Pattern? {
  require lines.all(line => line.from < stars.size and line.to < stars.size)

  if stars.size < min_stars or Set.of(stars).size < stars.size { return none }
  (head, tail) = farthest_pair(stars)
  Pattern { name, stars, lines: without_repeats(lines), head, tail, atlas }
}

// Keeps the first line between each two stars.
fn without_repeats(lines: [Line]) -> List<Line> {
  var kept = List<Line>()
  for line in lines {
    if not kept.has(line) and not kept.has(Line { from: line.to, to: line.from }) {
      kept.push(line)
    }
  }

  kept
}

fn farthest_pair(stars: [Point]) -> (Size, Size) {
  require not stars.is_empty()
  claim is_farthest_pair(stars, result.0, result.1)

  var head: Size = 0, tail: Size = 0, longest = 0
  for i, first in stars {
    invariant longest == between(stars[head], stars[tail]).squared_length()

    for j, second in stars {
      invariant every a in stars[..i] {
        every b in stars { between(a, b).squared_length() <= longest }
      }

      invariant every b in stars[..j] { between(first, b).squared_length() <= longest }

      length = second.squared_distance(first)
      if length > longest {
        head = i
        tail = j
        longest = length
      }
    }
  }

  (head, tail)
}

// Whichever star is left out, the farthest pair of the rest is one of these.
pub fn Pattern.pinning_pairs(self) -> List<(Point, Point)> {
  var pairs: List<(Point, Point)> = [(@stars[@head], @stars[@tail])]
  for anchor in [@head, @tail] {
    rest = @stars[..anchor] + @stars[anchor + 1..]
    (first, second) = farthest_pair(rest)
    pairs.push((rest[first], rest[second]))
  }

  pairs
}

// Returns the positions of the stars that no line joins to another.
pub fn Pattern.lone_stars(self) -> List<Int> {
  positions = List.filled_by(@stars.size, i => i)
  positions.filter(i => not @lines.any(line => line.from == i or line.to == i))
}

// Returns the mark that a star has wherever the pattern is drawn, or none if it may be any dot.
pub fn Pattern.mark(self, part: Size) -> Brightness? {
  if @atlas is some(known) { return known.marks[part] }
  if part == @head or part == @tail { :bright } else { none }
}

// The step from the head to the tail.
pub fn Pattern.axis(self) -> Point { @stars[@tail].minus(@stars[@head]) }

pub fn Pattern.squared_size(self) -> Int { @stars[@tail].squared_distance(@stars[@head]) }
