import ./rules { usual_rules }
import ./samples { kite, mirror_rules, points, shape }

fn invented(count: Size, stars: StarCount, seed: Int, rules: Rules = usual_rules) -> List<Pattern> {
  var patterns = List<Pattern>(), rng = random.new(seed)
  add_patterns(edit patterns, count, stars, rules, edit rng)
  patterns
}

test "a pattern has the stars asked for, and each is on a line" {
  stars = each(3, 5, 12)
  [pattern] = invented(1, stars, each(0..10)) else panic("one was asked for")
  expect pattern.stars.size == stars and pattern.lines.size == stars - 1
  for i in 0..stars {
    expect pattern.lines.any(line => line.from == i or line.to == i)
  }
}

test "the stick figure joins neighbors" {
  lines = choose_lines(points([(0, 0), (30, 0), (10, 1)]))
  expect lines == [Line { from: 0, to: 2 }, Line { from: 1, to: 2 }]
}

test "names stay different after the words run out" {
  var patterns = List<Pattern>(), rng = random.new(1)
  for _ in 0..400 {
    patterns.push(shape(fresh_name(patterns, edit rng), [(0, 0), (1, 0), (0, 2)]))
  }

  expect Set.of(patterns.map(pattern => pattern.name)).size == 400
}

test "a part is found in its whole, and not the other way round" {
  part = shape("Part", [(0, 0), (20, 0), (14, 7)])
  expect contains(kite(), part, usual_rules) and not contains(part, kite(), usual_rules)
}

test "triangles stay different until there are no more" {
  patterns = invented(8, 3, 1)
  for i, pattern in patterns {
    expect not patterns[..i].any(other => contains(pattern, other, usual_rules))
  }

  expect invented(200, 3, 1) fails OutOfShapes { .. }
}

test "if a mirror image counts, no triangle is another's" {
  patterns = invented(6, 3, each(0..10), mirror_rules)
  for i, pattern in patterns {
    flipped = shape("Flipped", pattern.stars.map(star => (-star.x, star.y)))
    expect not patterns[..i].any(other => contains(flipped, other, usual_rules))
  }
}

test "a shape whose stars would blur together at every stated size isn't offered" {
  expect invented(1, 150, 1) fails OutOfShapes { invented: 0 }
}
