// Draws the round star chart, with or without its solution.
import markup
import ./dial { on_page }
import ./ink { Dots, Theme }
import ./magnitude { Brightness }
import ./puzzle { Puzzle }
import ./solution
import ./star_marks { brightness, is_marked }

pub type View = sky | key

pub fn draw(puzzle: Puzzle, view: View, theme: Theme) -> Html {
  under_stars: List<Html> = match view {
    :sky => []
    :key => solution.draw(puzzle, theme)
  }

  """
    {dial.draw(theme)}{under_stars}<g id="stars">\n{draw_stars(puzzle, theme)}</g>\n
    """
}

// Nothing in the sky's chart, not even in its source, tells an answer from a decoy.
pub proof fn chart_hides_the_solution(a: Puzzle, b: Puzzle, theme: Theme) {
  require differ_only_in_solution(a, b)
  claim if draw(a, :sky, theme) returns first and draw(b, :sky, theme) returns second {
    identical(first, second)
  }

  prove every star in a.stars { brightness(star, a) == brightness(star, b) }
}

// The puzzles have the same stars, the same field and the same marked stars, and both or neither
// use an atlas. They may differ in their patterns, in which stars belong together, and in which
// figures are the answers.
spec fn differ_only_in_solution(a: Puzzle, b: Puzzle) -> Bool {
  a.stars == b.stars and a.uses_atlas() == b.uses_atlas() and every star in a.stars {
    a.sky.field.has(star) == b.sky.field.has(star)
      and every mark: Brightness { is_marked(star, mark, a) == is_marked(star, mark, b) }
  }
}

fn draw_stars(puzzle: Puzzle, theme: Theme) -> List<Html> {
  dots = dots_for(puzzle)
  puzzle.stars.map(star => ink.star(on_page(star), brightness(star, puzzle), dots, theme))
}

// All the stars share one set of dots, or else an atlas pattern's would stand out from the field.
pub fn dots_for(puzzle: Puzzle) -> Dots {
  if puzzle.uses_atlas() { :distinct } else { :subtle }
}
