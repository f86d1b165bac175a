import ./rules { usual_rules }
import ./samples { from_atlas, kite, mirror_rules, shape }

fn usual_order() -> Order {
  wedge = shape("Wedge", [(0, 0), (10, 0), (4, 5)])
  zigzag = shape("Zigzag", [(0, 5), (3, 1), (6, 3), (9, 0), (12, 4)])
  Order { patterns: [kite(), wedge, zigzag], decoys: 2, field: 20, rules: usual_rules }
}

test "the sky has what was ordered, with every star inside it and clear of the rest" {
  order = usual_order()
  puzzle = make(order, random.new(each(0..20))).puzzle
  expect puzzle.sky.hidden.map(hidden => hidden.pattern) == order.patterns
  expect puzzle.sky.hidden.all(hidden => hidden.decoys.size == 2)
  expect puzzle.stars.size == (4 + 3 + 5) * 3 + 20
  for i, star in puzzle.stars {
    expect star.squared_length() <= 500 * 500
    expect puzzle.stars[..i].all(other => star.squared_distance(other) > 16 * 16)
  }
}

test "answers keep away from each other when there's room" {
  hidden = make(usual_order(), random.new(each(0..20))).puzzle.sky.hidden
  for i, later in hidden {
    others = hidden[..i].flat_map(earlier => earlier.answer.stars)
    expect later.answer.stars.all(star => star.is_clear_of(others, 110))
  }
}

test "answers and decoys come at all angles and sizes, and any star may be the stray" {
  // The kite won't do here. Its head is so far from the rest that resizing would hide its miss.
  diamond = shape("Diamond", [(0, 0), (200, 0), (100, 90), (90, -95)])
  order = Order { patterns: [diamond], decoys: 1, field: 0, rules: usual_rules }
  skies = List.filled_by(100, seed => make(order, random.new(seed)).puzzle.sky)
  decoys = skies.map(sky => sky.hidden[0].decoys[0])
  expect Set.of(decoys.map(decoy => decoy.stray)).size == 4

  for figures in [skies.map(sky => sky.hidden[0].answer), decoys.map(decoy => decoy.figure)] {
    axes = figures.map(figure => figure.stars[1].minus(figure.stars[0]))
    octants = axes.map(axis => (axis.x > 0, axis.y > 0, axis.x.abs() > axis.y.abs()))
    expect Set.of(octants).size == 8
    for size in 160..320 by 40 { expect axes.any(axis => axis.has_length_in(size, size + 40)) }
  }
}

fn hook() -> Pattern { shape("Hook", [(0, 0), (0, 6), (2, 8), (5, 7), (3, 4)]) }

// Whether the path through three of the stars bends the other way from the pattern's.
fn bends_back(figure: Figure, pattern: Pattern, parts: [Int]) -> Bool {
  bends = [figure.stars, pattern.stars].map(stars => {
    start = stars[parts[0]]
    stars[parts[1]].minus(start).times(stars[parts[2]].minus(start).mirrored()).y.sign()
  })

  bends[0] != bends[1]
}

// Says whether the answer, and then each decoy, is a mirror image, going by its stars alone.
fn flips(hidden: Hidden) -> List<Bool> {
  [bends_back(hidden.answer, hidden.pattern, [0, 1, 2])] + hidden.decoys.map(decoy => {
    bends_back(decoy.figure, hidden.pattern, [0, 1, 2, 3].filter(part => part != decoy.stray))
  })
}

test "each answer and each decoy has its own even chance of being mirrored" {
  order = Order { patterns: [hook()], decoys: 2, field: 0, rules: mirror_rules }
  skies = List.filled_by(200, i => flips(make(order, random.new(i + 1)).puzzle.sky.hidden[0]))

  // The margins are three standard deviations.
  for figure in 0..3 {
    expect (skies.count(sky => sky[figure]) - 100).abs() <= 21
    expect (skies.count(sky => sky[figure] == sky[(figure + 1) % 3]) - 100).abs() <= 21
  }
}

test "a real constellation is never mirrored, though a drawing beside it may be" {
  real = from_atlas(hook(), [:bright, :bright, :dim, :dim, :dim])
  order = Order { patterns: [kite(), real], decoys: 2, field: 0, rules: mirror_rules }
  skies = List.filled_by(20, seed => make(order, random.new(seed)).puzzle.sky.hidden.map(flips))
  expect skies.any(sky => sky[0].has(true)) and not skies.any(sky => sky[1].has(true))
}

test "a pattern and its mirror image can share a sky only if they count as different" {
  flipped = shape("Flipped", hook().stars.map(star => (-star.x, star.y)))
  order = Order { ..usual_order(), patterns: [hook(), flipped] }
  expect make(order, random.new(1)).puzzle.sky.hidden.size == 2
  expect make(Order { ..order, rules: mirror_rules }, random.new(1)) fails Obstacle.clash(
    "Hook",
    "Flipped",
  )
}

type SmallestSize = Int where 100 <= it <= 500
type Tolerance = Int where 1 <= it <= 8

// A sky that broke a rule would panic in the final check.
test "any small order is met or refused" (
  seed: u32,
  drawing: [(i8, i8); 4],
  min_size: SmallestSize,
  tolerance: Tolerance,
) {
  pattern = Pattern("Any", drawing.map(((x, y)) => Point(x, y)), []) else kite()
  miss = max(6 * tolerance, 16)
  rules = Rules { min_size, max_size: 2 * min_size, tolerance, miss, may_mirror: each(false, true) }
  order = Order { patterns: [pattern], decoys: 1, field: 8, rules }
  made = make(order, random.new(seed)) catch _ { return }
  expect made.puzzle.stars.size == 4 + 4 + 8
}

test "the seed decides the puzzle" {
  first = make(usual_order(), random.new(1))
  expect make(usual_order(), random.new(1)) == first
  expect make(usual_order(), random.new(2)) != first
}

test "stars that are removed from a busy field are replaced" {
  made = make(Order { ..usual_order(), patterns: [kite()], field: 150 }, random.new(1))
  expect made.removed > 0 and made.puzzle.sky.field.size == 150
}

test "symmetric and straight patterns can be hidden" {
  pattern =
    each(shape("Square", [(0, 0), (1, 0), (1, 1), (0, 1)]), shape("Belt", [(0, 0), (1, 0), (2, 0)]))
  order = Order { ..usual_order(), patterns: [pattern], rules: each(usual_rules, mirror_rules) }
  expect make(order, random.new(1)).puzzle.sky.field.size == 20
}

test "the sizes may be a narrow range, or nearly fill the sky" {
  (min_size, max_size) = each((200, 201), (950, 1000))
  rules = Rules { ..usual_rules, min_size, max_size }
  expect make(Order { ..usual_order(), rules }, random.new(1)).puzzle.rules == rules
}

test "a pattern that's part of another can't appear just once" {
  part = shape("Part", [(0, 0), (200, 0), (140, 70)])
  order = Order { ..usual_order(), patterns: each([kite(), part], [part, kite()]) }
  expect make(order, random.new(1)) fails Obstacle.clash("Kite", "Part")
}

test "nor can one that's very nearly part of another" {
  // At this size, three of the zigzag's stars are about 10 units from being the wedge.
  wedge = shape("Wedge", [(0, 0), (10, 0), (2, 4)])
  rules = Rules { ..usual_rules, min_size: 200, max_size: 201 }
  order = Order { ..usual_order(), patterns: [wedge, usual_order().patterns[2]], rules }
  expect make(order, random.new(1)) fails Obstacle.clash("Zigzag", "Wedge")
}

test "a pattern whose stars would blur together is refused" {
  twins = shape("Twins", [(0, 0), (100, 0), (100, 1)])
  expect make(Order { ..usual_order(), patterns: [twins] }, random.new(1)) fails Obstacle.no_room(
    "Twins"
  )
}

test "a decoy that can't miss by enough is refused" {
  order = Order { ..usual_order(), rules: Rules { ..usual_rules, miss: 400 } }
  expect make(order, random.new(1)) fails Obstacle.no_room_for_decoy("Kite")
}

test "a decoy's empty place stays on the page, however far it misses" {
  rules = Rules { ..usual_rules, miss: 200 }
  order = Order { patterns: [kite()], decoys: 2, field: 0, rules }
  for decoy in make(order, random.new(each(0..30))).puzzle.sky.hidden[0].decoys {
    place = decoy.figure.pose.place(kite().stars[decoy.stray])
    expect place.x.abs() <= 565 and place.y.abs() <= 565
  }
}

test "a field that can't be kept clean is refused" {
  set_time_limit(120s)
  expect make(Order { ..usual_order(), field: 1_000_000 }, random.new(1)) fails :field_is_full(_)
}
