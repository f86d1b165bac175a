test "the anchors are the stars that are farthest apart" {
  stars = [Point(0, 1), Point(-4, 0), Point(1, -2), Point(4, 6)]
  pattern = Pattern("Kite", stars, []) else panic("it's a valid pattern")
  expect (pattern.head, pattern.tail) == (1, 3)
  expect pattern.squared_size() == 100
}

test "the first of two equally long pairs is taken" {
  expect farthest_pair([Point(0, 0), Point(1, 0), Point(1, 1), Point(0, 1)]) == (0, 2)
}

test "a pattern needs three stars, all in different places" {
  expect Pattern("None", [], []) is none
  expect Pattern("Pair", [Point(0, 0), Point(1, 0)], []) is none
  expect Pattern("Twins", [Point(0, 0), Point(1, 0), Point(0, 1), Point(1, 0)], []) is none
}

test "stars that are joined again, either way, keep only their first line" {
  pairs = [(1, 0), (0, 2), (2, 0), (1, 0), (0, 1), (1, 2)]
  lines = pairs.map(((from, to)) => Line { from, to })
  pattern = Pattern("Roof", [Point(0, 0), Point(2, 0), Point(1, 1)], lines) else panic("it's valid")
  expect pattern.lines.map(line => (line.from, line.to)) == [(1, 0), (0, 2), (1, 2)]
}
