// Draws what the key adds to the chart: the decoys, the answers and their numbers.
import markup
import ./badges { badge_spots }
import ./dial { on_page }
import ./dotted
import ./ink { Pen, Spot, Theme }
import ./puzzle { Puzzle }
import ./sky { Decoy, Hidden }

pub fn draw(puzzle: Puzzle, theme: Theme) -> List<Html> {
  var decoys = List<Html>(), answers = List<Html>()
  for index, hidden in puzzle.sky.hidden {
    color = theme.accent(index)
    for decoy in hidden.decoys { decoys.push(draw_decoy(decoy, hidden, color)) }
    answers.push(draw_answer(hidden, color))
  }

  spots = badge_spots(puzzle)
  decoys + answers + List.filled_by(spots.size, i => ink.badge(on_page(spots[i]), i, theme))
}

fn draw_answer(hidden: Hidden, color: Str) -> Html {
  stars = hidden.answer.stars.map(on_page)
  marks = ink.stick_figure(stars, hidden.pattern.lines) + stars.map(star => ink.ring(star, 12))
  ink.group("answer", Pen { color, width: "2.5" }, marks)
}

// A small ring marks the empty place, on a line from the stray star.
fn draw_decoy(decoy: Decoy, hidden: Hidden, color: Str) -> Html {
  stars = decoy.figure.stars.map(on_page)
  place = on_page(decoy.empty_place(hidden.pattern))
  lines = hidden.pattern.lines
  offsets = dotted.offsets(decoy.figure.stars, lines)
  marks = List.filled_by(
    lines.size,
    i => ink.line(stars[lines[i].from], stars[lines[i].to], offsets[i]),
  ) + hidden.pattern.lone_stars().map(i => dotted_ring(stars[i], color))
  Html.join([
    ink.group("decoy", dotted.pen(color), marks),
    ink.group("miss", Pen { color }, [ink.line(stars[decoy.stray], place), ink.ring(place, 5)]),
  ])
}

// It clears a bright star's points, and has room for 16 dots with no seam.
fn dotted_ring(star: Spot, color: Str) -> Html {
  ink.group("lone", Pen { color, width: "2", dashes: "0.5 5" }, [ink.ring(star, 14)])
}
