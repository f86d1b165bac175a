import ./rules { usual_rules }
import ./samples { from_atlas, kite, kite_puzzle }
import ./sky { Sky }

test "a decoy has the same bright stars as its answer" {
  puzzle = kite_puzzle()
  figure = each(puzzle.sky.hidden[0].answer, puzzle.sky.hidden[0].decoys[0].figure)
  expect figure.stars.map(star => brightness(star, puzzle) is :bright) == [true, true, false, false]
}

test "an atlas star has its own mark in the answer and in a decoy, even as the stray" (
  marks: [Brightness; 4],
) {
  var sky = kite_puzzle().sky
  sky.hidden[0].pattern = from_atlas(kite(), marks)
  puzzle = Puzzle(sky, usual_rules) else panic("it's fair")
  for figure in [puzzle.sky.hidden[0].answer, puzzle.sky.hidden[0].decoys[0].figure] {
    expect figure.stars.map(star => brightness(star, puzzle)) == marks
  }
}

test "about one field star in ten is bright, and the rest share the other sizes evenly" {
  field = List.filled_by(900, i => Point(i % 30 * 20 - 300, i / 30 * 20 - 300))
  puzzle = Puzzle(Sky { field }, usual_rules) else panic("they're spread out")
  sizes = field.map(star => brightness(star, puzzle))
  for kind in Brightness.all {
    // The margins are three standard deviations.
    (expected, margin) = if kind is :bright { (90, 27) } else { (270, 41) }
    expect (sizes.count(size => size == kind) - expected).abs() <= margin
  }
}
