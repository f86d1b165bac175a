import ./samples { hidden_kite, kite, points }

test "a badge keeps away from other stars" {
  expect badge_spot(hidden_kite(), kite().stars + points([(-25, 15), (-25, -15)]), []).x > 200
}

test "a badge stays beside its answer if empty places are all around both anchors" {
  places = beyond_anchors(hidden_kite())
  spot = badge_spot(hidden_kite(), kite().stars, places)
  expect spot.is_clear_of(places, 19)
  expect spot.is_clear_of(kite().stars, 29) and not spot.is_clear_of(kite().stars, 32)
}

test "a badge moves farther out only if empty places are all around every star" {
  steps = List.filled_by(12, i => Point.polar(17.0, F64(i) * tau / 12.0))
  places = kite().stars.flat_map(star => steps.map(step => star.plus(step)))
  spot = badge_spot(hidden_kite(), kite().stars, places)
  expect spot.is_clear_of(places, 19) and not spot.is_clear_of(kite().stars, 41)
}
