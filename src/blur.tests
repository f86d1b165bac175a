fn blurs(spots: [Spot], mark: Brightness, zoom: Zoom = 1) -> Bool {
  would_blur(spots.map(spot => (spot, mark)), :distinct, zoom)
}

test "small dots have to keep the gap, though they're far from touching" {
  expect not blurs([Spot(0, 0), Spot(50, 0), Spot(9, 1)], :dim)
  expect blurs([Spot(0, 0), Spot(50, 0), Spot(0, 9)], :dim)
}

test "zoomed dots may touch but not overlap, though they keep the gap" {
  expect not blurs([Spot(0, 0), Spot(50, 0), Spot(0, 16)], :middling, zoom: 2)
  expect blurs([Spot(0, 0), Spot(50, 0), Spot(0, 15)], :middling, zoom: 2)
}
