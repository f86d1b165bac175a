import ./pattern { Line, Pattern }
import ./pose { Figure, Pose }
import ./rules { usual_rules }
import ./samples { hidden_kite, kite, points, unmoved }
import ./sky { Sky }

fn sample() -> Puzzle {
  pattern = Pattern("Kite", kite().stars, [Line { from: 0, to: 2 }]) else panic("it's valid")
  stars = points([(-300, 250), (-100, 250), (-160, 360), (-180, 200)])
  decoy = Decoy { figure: Figure { stars, pose: Pose { ..unmoved, shift: stars[0] } }, stray: 2 }
  hidden = Hidden { ..hidden_kite(), pattern, decoys: [decoy] }
  Puzzle(Sky { hidden: [hidden], field: [Point(0, -400)] }, usual_rules) else panic("it's fair")
}

test "the key is the sky with the solution added" {
  theme = each(Theme.all)
  solution = Html.join(draw_solution(sample(), theme))
  sky = draw(sample(), :sky, theme)
  expect draw(sample(), :key, theme).text().replace(solution.text(), "") == sky.text()
  expect sky.text().count(`class="star"`) == 9
  expect not sky.text().contains("<line") and not sky.text().contains(theme.accent(0))
}

test "the key joins the answer's lines, and leads from a stray star to its place" {
  key = draw(sample(), :key, :night)
  expect key.text().contains(`<line x1="580" y1="570" x2="720" y2="500"/>`)
  expect key.text().contains(`<line x1="420" y1="210" x2="420" y2="250"/>`)
}

test "a decoy has the same bright stars as its answer" {
  puzzle = sample()
  figure = each(puzzle.sky.hidden[0].answer, puzzle.sky.hidden[0].decoys[0].figure)
  expect figure.stars.map(star => brightness(star, puzzle) is :bright) == [true, true, false, false]
}

test "a badge keeps away from other stars" {
  expect badge_spot(hidden_kite(), kite().stars + points([(-25, 15), (-25, -15)])).x > 200
}
