// Chooses the mark that each star has in the chart.
import random
import ./magnitude { Brightness }
import ./pattern { Pattern }
import ./point { Point }
import ./pose { Figure }
import ./puzzle { Puzzle }
import ./sky { Hidden }

// One field star in this many is as bright as an anchor.
const bright_odds = 10

pub spec fn is_marked(star: Point, mark: Brightness, puzzle: Puzzle) -> Bool {
  any hidden in puzzle.sky.hidden {
    is_marked_in(star, mark, hidden.answer, hidden.pattern)
      or any decoy in hidden.decoys { is_marked_in(star, mark, decoy.figure, hidden.pattern) }
  }
}

// An atlas pattern marks all of its stars, and any other marks its anchors.
spec fn is_marked_in(star: Point, mark: Brightness, figure: Figure, pattern: Pattern) -> Bool {
  if pattern.atlas is some(atlas) {
    any part in 0..figure.stars.size {
      figure.stars[part] == star and atlas.marks.get(part) == mark
    }
  } else {
    mark is :bright
      and (figure.stars.get(pattern.head) == star or figure.stars.get(pattern.tail) == star)
  }
}

// A pattern's marks give the eye somewhere to start. A decoy has the same ones as an answer, and
// everything else depends only on where the star is.
pub fn brightness(star: Point, puzzle: Puzzle) -> Brightness {
  claim every mark: Brightness {
    if is_marked(star, mark, puzzle) { result == mark }
  }

  if planted_mark(star, puzzle) is some(mark) { return mark }

  var rng = random.stream(star.x, star.y)
  if rng.below(bright_odds) == 0 and puzzle.sky.field.has(star) { return :bright }
  [Brightness.dim, :modest, :middling][rng.below(3)]
}

// Unless it's bright or from an atlas, a star looks the same whether it's in an answer, a decoy or
// the field.
pub proof fn size_is_no_hint(star: Point, a: Puzzle, b: Puzzle) {
  require every mark: Brightness {
    if is_marked(star, mark, a) or is_marked(star, mark, b) { mark is :bright }
  }

  claim if brightness(star, a) returns first and brightness(star, b) returns second {
    first == second or first is :bright or second is :bright
  }
}

fn planted_mark(star: Point, puzzle: Puzzle) -> Brightness? {
  claim every mark: Brightness { (result == mark) == is_marked(star, mark, puzzle) }

  for hidden in puzzle.sky.hidden {
    if hidden.answer.stars.find(star) is some(part) {
      proof has_one_mark(puzzle, hidden, hidden.answer, part)
      return hidden.pattern.mark(part)
    }

    for decoy in hidden.decoys {
      if decoy.figure.stars.find(star) is some(part) {
        proof has_one_mark(puzzle, hidden, decoy.figure, part)
        return hidden.pattern.mark(part)
      }
    }
  }

  none
}

// Figures share no stars, so no star can be given two marks.
proof fn has_one_mark(puzzle: Puzzle, hidden: Hidden, figure: Figure, part: Size) {
  require puzzle.sky.hidden.has(hidden), hidden.has_figure(figure), part < figure.stars.size
  claim every i, star in figure.stars {
    if star == figure.stars[part] { i == part }
  }

  claim every mark: Brightness {
    is_marked(figure.stars[part], mark, puzzle)
      == is_marked_in(figure.stars[part], mark, figure, hidden.pattern)
  }

  prove puzzle.stars.all_distinct(each => each)

  sky.has_one_role(puzzle.sky, hidden, figure, figure.stars[part])
}
