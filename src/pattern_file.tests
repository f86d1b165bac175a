test "strokes are joined, and a star that's named twice is one star" {
  [cross] = parse("Northern Cross: 0,6 0,3 0,-4 / -4,2 0,3 4,4.5") else panic("one pattern")
  expect cross.name == "Northern Cross"
  expect cross.stars
    == [Point(4000, 10000), Point(4000, 7000), Point(4000, 0), Point(0, 6000), Point(8000, 8500)]
  expect cross.lines.map(line => (line.from, line.to)) == [(0, 1), (1, 2), (3, 1), (1, 4)]
}

test "comments, blank lines and what Windows adds are skipped" {
  patterns = parse("\u{feff}# Two shapes\r\n\r\n A : 0,0 1,0 0,2\r\nB: 2: 0,0 1,0 0,3\r\n")
  expect patterns.map(pattern => pattern.name) == ["A", "B: 2"]
  expect parse("").is_empty()
}

test "the unit makes no difference" {
  unit = each("e-300", "e-3", "e300")
  expect parse("A: 0,0 1{unit},0 0,2{unit}")[0].stars == parse("A: 0,0 1,0 0,2")[0].stars
}

test "a mistake is reported with its line" {
  (line, problem) = each(
    ("0,0 1,0 0,2", Problem.no_name),
    (" : 0,0 1,0 0,2", Problem.no_name),
    ("B: 0,0 1,0 0,3; C: 0,0 1,0 0,4", Problem.two_drawings),
    ("A: 0,0 5,0 0,2", Problem.repeated_name),
    ("B: 0,0 1, 0 0,2", Problem.bad_star),
    ("B: 0,0 1,0,3 0,2", Problem.bad_star),
    ("B: 0,0 nan,0 0,2", Problem.bad_star),
    ("B: 0,0 1e999,0 0,2", Problem.bad_star),
    ("B:", Problem.too_few_stars),
    ("B: 0,0 1,0 -0,0", Problem.too_few_stars),
    ("B: 0,0 1,0 0,1000000", Problem.too_close),
    ("B: -1e308,0 1e308,0 0,1e308", Problem.too_wide),
  )
  expect parse("A: 0,0 1,0 0,2\n\n{line}") fails BadLine { number: 3, problem }
}

test "any numbers give a pattern or a message" (stars: List<(F64, F64)>) {
  drawing = stars.map(((x, y)) => "{x},{y}").join(" ")
  patterns = parse("A: {drawing}") catch e {
    expect e.number == 1
    return
  }

  expect patterns[0].stars.all(star => 0 <= star.x <= 10_000 and 0 <= star.y <= 10_000)
}

test "a line may end with a bare carriage return" {
  patterns = parse("A: 0,0 1,0 0,2\r# A comment\rB: 0,0 1,0 0,3\r")
  expect patterns.map(pattern => pattern.name) == ["A", "B"]
  expect parse("# One\r# Two\r\n# Three\nB:") fails BadLine { number: 4, .. }
}

test "whatever comes between two patterns, both are read or the file is refused" (between: Text) {
  patterns = parse("First: 0,0 1,0 0,2{between}Second: 0,0 1,0 0,3") catch _ { return }
  expect patterns[0].name == "First"
  expect patterns.size >= 2 or between.has('#')
}

const northern: [u8] = embed "../patterns/northern.txt"

test "the patterns that come with the program can be read" {
  patterns = parse(northern.utf8() else panic("it's text"))
  expect patterns.map(pattern => pattern.name) == ["Cassiopeia", "Cepheus", "Northern Cross"]
  expect patterns.map(each => (each.stars.size, each.lines.size)) == [(5, 4), (5, 6), (5, 4)]
}
