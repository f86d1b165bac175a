import ./samples { either_way, hidden_kite, kite, points, shape, unmoved, usual_matching }

fn kite_at(x: Int, y: Int) -> List<Point> { kite().stars.map(star => star.plus(Point(x, y))) }

test "an answer is no accident, even if it fits itself several ways" {
  square = shape("Square", [(0, 0), (150, 0), (150, 150), (0, 150)])
  hidden = Hidden { pattern: square, answer: Figure { stars: square.stars, pose: unmoved } }
  matching = each(usual_matching, either_way)
  expect Sky { hidden: [hidden], field: [Point(-300, 7)] }.accidents(matching).is_empty()
}

test "a copy in the field loses its newest star" {
  var sky = Sky { hidden: [hidden_kite()], field: kite_at(-300, 250) + [Point(0, -400)] }
  expect sky.break_up_accidents(usual_matching) == 1
  expect sky.field == kite_at(-300, 250)[..3] + [Point(0, -400)]
}

test "a mirror image is broken up only if it counts" {
  // These flip the kite over on its own anchors.
  var sky = Sky { hidden: [hidden_kite()], field: points([(140, -70), (120, 50)]) }
  expect sky.break_up_accidents(usual_matching) == 0
  expect sky.break_up_accidents(either_way) == 1
  expect sky.stars() == kite().stars + [Point(140, -70)]
}

test "a copy that shares stars with the answer loses one of its own" {
  // These make a second kite on the same anchors, pointing the other way.
  var sky = Sky { hidden: [hidden_kite()], field: points([(60, -70), (80, 50)]) }
  expect sky.break_up_accidents(usual_matching) == 1
  expect sky.stars() == kite().stars + [Point(60, -70)]
}

test "every star that could stand in for one of the answer's is removed" {
  var sky = Sky { hidden: [hidden_kite()], field: points([(143, 70), (137, 70), (1, 1)]) }
  expect sky.break_up_accidents(usual_matching) == 3
  expect sky.stars() == kite().stars
}

test "one removal does for two copies that share their newest star" {
  [head, tail, left, right] = kite_at(-300, 250) else panic("a kite has four stars")
  field = [left, right, Point(-240, 180), Point(-220, 300), head, tail]
  var sky = Sky { hidden: [hidden_kite()], field }
  expect sky.accidents(usual_matching).size == 2
  expect sky.break_up_accidents(usual_matching) == 1
}
