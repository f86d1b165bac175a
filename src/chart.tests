import ./rules { usual_rules }
import ./samples { kite_puzzle, shape }
import ./sky { Decoy, Hidden, Sky }

test "the key is the sky with the solution added" {
  theme = each(Theme.all)
  added = Html.join(solution.draw(kite_puzzle(), theme))
  sky = draw(kite_puzzle(), :sky, theme)
  expect draw(kite_puzzle(), :key, theme).text().replace(added.text(), "") == sky.text()
  expect sky.text().count(`class="star"`) == 9
  expect not sky.text().contains("<line") and not sky.text().contains(theme.accent(0))
}

test "the key joins the answer's lines, and leads from a stray star to its place" {
  key = draw(kite_puzzle(), :key, :night)
  expect key.text().contains(`<line x1="580" y1="570" x2="720" y2="500"/>`)
  expect key.text().contains(`<line x1="420" y1="210" x2="420" y2="250"/>`)
}

test "the chart is the same if an answer and its decoy trade places" {
  [kite_hidden] = kite_puzzle().sky.hidden else panic("it has one pattern")
  answer = kite_hidden.decoys[0].figure
  pattern = shape("Tall Kite", [(0, 0), (200, 0), (140, 110), (120, -50)])
  hidden = Hidden { pattern, answer, decoys: [Decoy { figure: kite_hidden.answer, stray: 2 }] }
  traded =
    Puzzle(Sky { ..kite_puzzle().sky, hidden: [hidden] }, usual_rules) else panic("it's fair")
  expect draw(traded, :sky, :night).text() == draw(kite_puzzle(), :sky, :night).text()
}
