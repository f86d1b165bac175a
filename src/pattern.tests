test "the anchors are the stars that are farthest apart" {
  stars = [Point(0, 1), Point(-4, 0), Point(1, -2), Point(4, 6)]
  pattern = Pattern("Kite", stars, []) else panic("it's a valid pattern")
  expect (pattern.head, pattern.tail) == (1, 3)
  expect pattern.squared_size() == 100
}

test "the first of two equally long pairs is taken" {
  expect farthest_pair([Point(0, 0), Point(1, 0), Point(1, 1), Point(0, 1)]) == (0, 2)
}

test "a pattern needs three stars, all in different places" {
  expect Pattern("None", [], []) is none
  expect Pattern("Pair", [Point(0, 0), Point(1, 0)], []) is none
  expect Pattern("Twins", [Point(0, 0), Point(1, 0), Point(0, 1), Point(1, 0)], []) is none
}
