// Makes up constellations: their stars, their stick figures and their names.
import graph { Network }
import random { Rng }
import ./pattern { Line, Pattern, min_stars }
import ./point { Point }
import ./pose { Pose }
import ./rules { Rules, star_gap }
import ./search { lookalikes }

const radius = 1000.0
const max_drafts = 500

const adjectives: List<Text> = [
  "Lesser", "Greater", "Sleeping", "Wandering", "Crooked", "Northern", "Southern", "Silver",
  "Leaping", "Forgotten", "Patient", "Startled", "Winter", "Borrowed", "Dancing", "Ancient",
]

const nouns: List<Text> = [
  "Heron", "Kettle", "Otter", "Lantern", "Moth", "Mitten", "Fox", "Ladder", "Newt", "Fiddle",
  "Badger", "Umbrella", "Wren", "Spindle", "Hare", "Canoe", "Beetle", "Anvil", "Eel", "Thistle",
]

pub type StarCount = Int where it >= min_stars

// Every new shape was too crowded for the stated sizes, or too much like an earlier pattern.
pub data OutOfShapes { invented: Int }

// Adds `count` patterns, which differ in name and shape from each other and from those given.
pub fn add_patterns(
  edit patterns: List<Pattern>,
  count: Size,
  stars: StarCount,
  rules: Rules,
  edit rng: Rng,
) uses nothing {
  for invented in 0..count {
    name = fresh_name(patterns, edit rng)
    pattern = fresh_pattern(name, stars, patterns, rules, edit rng)
    patterns.push(pattern else fail OutOfShapes { invented })
  }
}

fn fresh_name(taken: [Pattern], edit rng: Rng) -> Text {
  adjective = adjectives[rng.below(adjectives.size)]
  unused = nouns.filter(noun => not taken.any(pattern => pattern.name.ends_with(noun)))
  noun = rng.choice(unused) else nouns[rng.below(nouns.size)]

  var name = "The {adjective} {noun}", number = 1
  while taken.any(pattern => pattern.name == name) {
    number += 1
    name = "The {adjective} {noun} {number}"
  }

  name
}

fn fresh_pattern(
  name: Str,
  count: StarCount,
  taken: [Pattern],
  rules: Rules,
  edit rng: Rng,
) -> Pattern? {
  for _ in 0..max_drafts {
    stars = scatter(count, edit rng)
    draft = Pattern(name, stars, []) else panic("scattered stars are all apart")
    if smallest_size(draft, rules) >= F64(rules.max_size) { continue }
    if taken.any(other => contains(draft, other, rules) or contains(other, draft, rules)) {
      continue
    }

    return Pattern(name, stars, choose_lines(stars))
  }

  none
}

// Returns the smallest size, from the stated one up, at which the pattern's stars keep their gap.
fn smallest_size(pattern: Pattern, rules: Rules) -> F64 {
  var closest = pattern.squared_size()
  for i, star in pattern.stars {
    for other in pattern.stars[..i] { closest = min(closest, star.squared_distance(other)) }
  }

  max(F64(rules.min_size), F64(star_gap) * (F64(pattern.squared_size()) / F64(closest)).sqrt())
}

// Shapes are hardest to tell apart at the smallest size, so that's where they're compared.
fn contains(whole: Pattern, part: Pattern, rules: Rules) -> Bool {
  pose = Pose(whole, Point(0, 0), smallest_size(whole, rules), 0.0)
  not lookalikes(whole.stars.map(own => pose.place(own)), part, rules.matching()).is_empty()
}

fn scatter(count: StarCount, edit rng: Rng) -> List<Point> {
  // Each star rules out at most 1/count of the disc, so there's always room for the next.
  gap = (radius / F64(count).sqrt()).to_int(0, 1000) else panic("it's less than the radius")
  var stars = List<Point>()
  while stars.size < count {
    star = Point.random(edit rng, radius)
    if star.is_clear_of(stars, gap) { stars.push(star) }
  }

  stars
}

// Joins all the stars with as little ink as possible, so no two lines cross.
fn choose_lines(stars: [Point]) -> List<Line> {
  var lines = List<Line>()
  for to in 0..stars.size {
    for from in 0..to { lines.push(Line { from, to }) }
  }

  edges: List<(Int, Int)> = lines.map(line => (line.from, line.to))
  network = Network.undirected(stars.size, edges) else panic("the lines join these stars")
  costs = lines.map(line => u32(stars[line.from].squared_distance(stars[line.to])))
  network.minimum_spanning_tree(costs).map(edge => lines[edge])
}
