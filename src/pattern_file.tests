test "strokes are joined, and a star that's named twice is one star" {
  [cross] = parse("Northern Cross: 0,6 0,3 0,-4 / -4,2 0,3 4,4.5") else panic("one pattern")
  expect cross.name == "Northern Cross"
  expect cross.stars
    == [Point(4000, 10000), Point(4000, 7000), Point(4000, 0), Point(0, 6000), Point(8000, 8500)]
  expect cross.lines.map(line => (line.from, line.to)) == [(0, 1), (1, 2), (3, 1), (1, 4)]
}

test "comments, blank lines and what Windows adds are skipped" {
  patterns = parse("\u{feff}# Two shapes\r\n\r\n A : 0,0 1,0 0,2\r\nB: 2: 0,0 1,0 0,3\r\n")
  expect patterns.map(pattern => pattern.name) == ["A", "B: 2"]
  expect parse("").is_empty()
}

test "the unit makes no difference" {
  unit = each("e-300", "e-3", "e300")
  expect parse("A: 0,0 1{unit},0 0,2{unit}")[0].stars == parse("A: 0,0 1,0 0,2")[0].stars
}

test "a mistake is reported with its line" {
  (line, problem) = each(
    ("0,0 1,0 0,2", Problem.no_name),
    (" : 0,0 1,0 0,2", Problem.no_name),
    ("B: 0,0 1,0 0,3; C: 0,0 1,0 0,4", Problem.two_drawings),
    ("A: 0,0 5,0 0,2", Problem.repeated_name),
    ("B: 0,0 1, 0 0,2", Problem.bad_star),
    ("B: 0,0 1,0,3 0,2", Problem.bad_star),
    ("B: 0,0 nan,0 0,2", Problem.bad_star),
    ("B: 0,0 1e999,0 0,2", Problem.bad_star),
    ("B:", Problem.too_few_stars),
    ("B: 0,0 1,0 -0,0", Problem.too_few_stars),
    ("B: 0,0 1,0 0,1000000", Problem.too_close),
    ("B: -1e308,0 1e308,0 0,1e308", Problem.too_wide),
    ("B: 1h,0d,1 2h,0d,1 0,2", Problem.mixed_kinds),
    ("B: 0,0 1,0 0,2/1h,0d,1", Problem.mixed_kinds),
    ("B: 1h,0d,1 2h,0d,1 1h,5d,1 C: 1h,0d,1 2h,0d,1 1h,6d,1", Problem.two_drawings),
    ("B: 0,0 1,0 0,3 C: 1h,0d,1 2h,0d,1 1h,6d,1", Problem.two_drawings),
    ("B: 1h,0d,1 2h,0d,1 1h,5d,1 C: 0,0 1,0 0,3", Problem.two_drawings),
    ("B:1h,0d,1/2h,0d,1/1h,5d,1C: 0,0 1,0 0,3", Problem.two_drawings),
    ("M42: 5h35m,-5d23m,4: 0,0 1,0 0,2", Problem.two_drawings),
    ("B: 1h,0d,1 2h,0d,1 1h,5d,1 # Note: faint", Problem.bad_star),
    ("B: 1h,0d,1 2h,0d,1 1h", Problem.bad_atlas_star),
    ("B: 1h,0d,1 2h,0d,1 1h,5d,1,5", Problem.bad_atlas_star),
    ("B: 1h,0d,1 2h,0d,1 1,5d,1", Problem.bad_ascension),
    ("B: 1h,0d,1 2h,0d,1 1h,5,1", Problem.bad_declination),
    ("B: 1h,0d,1 2h,0d,1 1h,5d,nan", Problem.bad_magnitude),
    ("B: 1h,0d,1 2h,0d,1 1h,5d,1 1h,0d,", Problem.bad_magnitude),
    ("B: 1h,0d 2h,0d,1 1h,5d,1 1h,0d,1", Problem.no_magnitude),
    ("B: 1h,0d,1 2h,0d,1 1h,5d,1 1h00m,-0d,1.1", Problem.two_magnitudes),
    ("B: 1h,0d,1 2h,0d,1 1.0h,0d", Problem.too_few_stars),
    ("B: 0h,90d,1 6h,90d,1 0h,80d,1", Problem.too_close),
    ("B: 0h,90d,1 6h,90d,1 12h,90d,1", Problem.too_close),
    ("B: 0h,0d,1 3h,20d,1 6h00m12s,0d,1", Problem.span_too_wide),
    ("B: 0h,0d,1 8h,0d,1 16h,0d,1", Problem.span_too_wide),
  )
  expect parse("A: 0,0 1,0 0,2\n\n{line}") fails BadLine { number: 3, problem }
}

test "any numbers give a pattern or a message" (stars: List<(F64, F64)>) {
  drawing = stars.map(((x, y)) => "{x},{y}").join(" ")
  patterns = parse("A: {drawing}") catch e {
    expect e.number == 1
    return
  }

  expect patterns[0].stars.all(star => 0 <= star.x <= 10_000 and 0 <= star.y <= 10_000)
}

test "a line may end with a bare carriage return" {
  patterns = parse("A: 0,0 1,0 0,2\r# A comment\rB: 0,0 1,0 0,3\r")
  expect patterns.map(pattern => pattern.name) == ["A", "B"]
  expect parse("# One\r# Two\r\n# Three\nB:") fails BadLine { number: 4, .. }
}

test "whatever comes between two patterns, both are read or the file is refused" (between: Text) {
  first = each("0,0 1,0 0,2", "1h,0d,1 2h,0d,1 1h,5d,1")
  patterns = parse("First: {first}{between}Second: 0,0 1,0 0,3") catch _ { return }
  expect patterns[0].name == "First"
  expect patterns.size >= 2 or between.has('#')
}

const pen_moves: List<Text> = ["/", " ", "\t", "//", " / ", "/ "]

// Returns a valid line, with one of the pen's moves before each star, or nothing before the first.
fn line_of(name: Str, is_atlas: Bool, moves: [u8; 3]) -> Text {
  stars = if is_atlas { ["1h,0d,1", "2h,0d,1", "1h,5d,1"] } else { ["0,0", "1,0", "0,2"] }
  var line = "{name}:"
  for i, star in stars {
    if i > 0 or moves[i] % 2 == 0 { line.add(pen_moves[moves[i] / 2 % pen_moves.size]) }
    line.add(star)
  }

  line
}

test "any two lines are read apart, and refused if they're joined" (moves: [[u8; 3]; 2]) {
  set_time_limit(120s)
  (first_name, second_name) = each(("A", "B"), ("Week 2: A/a", "Week 3: B/b"))
  first = line_of(first_name, each(false, true), moves[0])
  second = line_of(second_name, each(false, true), moves[1])
  expect parse("{first}\n{second}").map(pattern => pattern.name) == [first_name, second_name]

  joint = each(" ", "", "/", "; ")
  expect parse("{first}{joint}{second}") fails BadLine { number: 1, problem: :two_drawings }
}

test "a joined line's mistake is reported only in an x,y drawing that follows atlas stars" {
  (first, second, problem) = each(
    ("1h,0d,1 2h,0d,1 1h,5d,1", "0,0 2,3 0,x", Problem.bad_star),
    ("1h,0d,1 2h,0d,1 1h,5d,1", "0,0 2,3", Problem.too_few_stars),
    ("1h,0d,1 2h,0d,1 1h,5d,1", "1h,0d,1 2h,0d,1 1h,x", Problem.two_drawings),
    ("1h,0d,1 2h,0d,1 0,2", "0,0 2,3 0,x", Problem.two_drawings),
    ("0,0 1,0 0,2", "0,0 2,3 0,x", Problem.two_drawings),
    ("0,0 1,0 0,2", "1h,0d,1 2h,0d,1 1h,x", Problem.two_drawings),
  )
  expect parse("A: {first} B: {second}") fails BadLine { number: 1, problem }
}

const northern: [u8] = embed "../patterns/northern.txt"

test "the patterns that come with the program can be read" {
  patterns = parse(northern.utf8() else panic("it's text"))
  expect patterns.map(pattern => pattern.name) == ["Cassiopeia", "Cepheus", "Northern Cross"]
  expect patterns.map(each => (each.stars.size, each.lines.size)) == [(5, 4), (5, 6), (5, 4)]
}

test "an atlas star is the same however it's written, with or without its magnitude" {
  again = each("6.75h,-16.7d,-1.50", "06h45m00s,-16d42.0m")
  pattern = parse("A: 6h45m,-16d42m,-1.5 7.655h,5.22d,0.4 / 5h55.2m,+7d24m,0.5 {again}")[0]
  expect pattern.stars.size == 3
  expect pattern.lines.map(line => (line.from, line.to)) == [(0, 1), (2, 0)]
}

test "an atlas pattern is drawn with north up and east left, across 0h" {
  expect parse("A: 23h,0d,1 0h,15d,1 1h,0d,1 0h,-15d,1")[0].stars
    == parse("A: 1,0 0,1 -1,0 0,-1")[0].stars
}

test "a span that rounds to 90.0 is allowed" {
  expect parse("A: 0h,0d,1 3h,20d,1 6h00m11.9s,0d,1")[0].atlas?.span == 90.0
}

test "a name may have a colon with no stars after it" {
  name = each("Week 2: The Hook", "Tonight: 9h, or 3d later", "5h35m,-5d23m,4: M42")
  drawing = each("0,0 1,0 0,2", "1h,0d,1 2h,0d,1 1h,5d,1")
  expect parse("{name}: {drawing}")[0].name == name
}

test "any places, however close, give a pattern or a message" (stars: List<(u8, u8)>, zeros: u8) {
  scale = "0".repeat(zeros % 20)
  degrees = each("0", "-89")
  words = stars.map(((around, up)) => "23.{scale}{around}h,{degrees}.{scale}{up}d,1")
  patterns = parse("A: {words.join(" ")}") catch e {
    expect e.problem is :too_few_stars | :too_close
    return
  }

  expect patterns[0].stars.all(star => 0 <= star.x <= 10_000 and 0 <= star.y <= 10_000)
}
