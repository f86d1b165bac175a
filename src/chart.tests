import ./pattern { Line }
import ./pose { Pose }
import ./rules { usual_rules }
import ./samples { from_atlas, hidden_kite, kite, points, shape, unmoved }
import ./sky { Decoy, Sky }

fn sample() -> Puzzle {
  pattern = Pattern("Kite", kite().stars, [Line { from: 0, to: 2 }]) else panic("it's valid")
  stars = points([(-300, 250), (-100, 250), (-160, 360), (-180, 200)])
  decoy = Decoy { figure: Figure { stars, pose: Pose { ..unmoved, shift: stars[0] } }, stray: 2 }
  hidden = Hidden { ..hidden_kite(), pattern, decoys: [decoy] }
  Puzzle(Sky { hidden: [hidden], field: [Point(0, -400)] }, usual_rules) else panic("it's fair")
}

test "the key is the sky with the solution added" {
  theme = each(Theme.all)
  added = Html.join(solution.draw(sample(), theme))
  sky = draw(sample(), :sky, theme)
  expect draw(sample(), :key, theme).text().replace(added.text(), "") == sky.text()
  expect sky.text().count(`class="star"`) == 9
  expect not sky.text().contains("<line") and not sky.text().contains(theme.accent(0))
}

test "the key joins the answer's lines, and leads from a stray star to its place" {
  key = draw(sample(), :key, :night)
  expect key.text().contains(`<line x1="580" y1="570" x2="720" y2="500"/>`)
  expect key.text().contains(`<line x1="420" y1="210" x2="420" y2="250"/>`)
}

test "a decoy has the same bright stars as its answer" {
  puzzle = sample()
  figure = each(puzzle.sky.hidden[0].answer, puzzle.sky.hidden[0].decoys[0].figure)
  expect figure.stars.map(star => brightness(star, puzzle) is :bright) == [true, true, false, false]
}

test "an atlas star has its own mark in the answer and in a decoy, even as the stray" (
  marks: [Brightness; 4],
) {
  var sky = sample().sky
  sky.hidden[0].pattern = from_atlas(kite(), marks)
  puzzle = Puzzle(sky, usual_rules) else panic("it's fair")
  for figure in [puzzle.sky.hidden[0].answer, puzzle.sky.hidden[0].decoys[0].figure] {
    expect figure.stars.map(star => brightness(star, puzzle)) == marks
  }
}

test "the chart is the same if an answer and its decoy trade places" {
  [kite_hidden] = sample().sky.hidden else panic("it has one pattern")
  answer = kite_hidden.decoys[0].figure
  pattern = shape("Tall Kite", [(0, 0), (200, 0), (140, 110), (120, -50)])
  hidden = Hidden { pattern, answer, decoys: [Decoy { figure: kite_hidden.answer, stray: 2 }] }
  traded = Puzzle(Sky { ..sample().sky, hidden: [hidden] }, usual_rules) else panic("it's fair")
  expect draw(traded, :sky, :night).text() == draw(sample(), :sky, :night).text()
}

test "about one field star in ten is bright, and the rest share the other sizes evenly" {
  field = List.filled_by(900, i => Point(i % 30 * 20 - 300, i / 30 * 20 - 300))
  puzzle = Puzzle(Sky { field }, usual_rules) else panic("they're spread out")
  sizes = field.map(star => brightness(star, puzzle))
  for kind in Brightness.all {
    // The margins are three standard deviations.
    (expected, margin) = if kind is :bright { (90, 27) } else { (270, 41) }
    expect (sizes.count(size => size == kind) - expected).abs() <= margin
  }
}
