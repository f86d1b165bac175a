import ./samples { points }

fn offsets_for(stars: [(Int, Int)], pairs: [(Int, Int)]) -> List<Coordinate> {
  offsets(points(stars), pairs.map(((from, to)) => Line { from, to }))
}

test "lines that only meet, cross or follow on keep their own dots" {
  stars = [(0, 0), (100, 0), (200, 0), (50, 40), (50, -40)]
  expect offsets_for(stars, [(0, 1), (1, 2), (3, 4), (1, 3)]).all(offset => offset == 0)
}

test "a line that goes back along another, or very nearly, puts its dots in the same places" {
  // The first line has a dot from 98 to 100, and the second starts 3 before it.
  aside = each(0, 4, 5)
  [_, back] = offsets_for([(0, 0), (103, 0), (40, aside)], [(0, 1), (1, 2)]) else panic("two lines")
  expect back == if aside <= 4 { 4 } else { 0 }
}

test "a line that runs along two others brings them into step" {
  expect offsets_for([(0, 0), (45, 0), (100, 0)], [(0, 1), (1, 2), (0, 2)]) == [0, 3, 0]
}
