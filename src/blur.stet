// Decides whether two stars would blur together on a card. One that's lost under another would have
// the reader looking for the wrong pattern.
//
// There are two limits, and neither covers the other. A fixed gap keeps room between small dots,
// which can be hard to tell apart well before they touch. But on a small card, large dots may be
// zoomed until they reach across that gap, so they also have to be kept from overlapping.
import ./ink { Dots, Spot, Zoom, whole }
import ./magnitude { Brightness }
import ./point { Point }

// With no zoom, these are just enough for the largest dots.
const usual_gap = 9
const bright_gap = 10

// A star as it's drawn. Its lengths count a Coordinate's smallest steps, so they're exact.
data Disc { center: Point, radius: Int, is_bright: Bool }

pub fn would_blur(stars: [(Spot, Brightness)], dots: Dots, zoom: Zoom) -> Bool {
  discs = stars.map(((spot, mark)) => Disc {
    center: Point(spot.x.units, spot.y.units),
    radius: ink.dot_radius(mark, dots, zoom).units,
    is_bright: mark is :bright,
  })

  for i, disc in discs {
    if discs[..i].any(other => disc.is_within_gap(other) or disc.overlaps(other)) { return true }
  }

  false
}

fn Disc.is_within_gap(self, other: Disc) -> Bool {
  gap = if @is_bright and other.is_bright { bright_gap } else { usual_gap }
  @center.is_within(other.center, whole(gap).units)
}

fn Disc.overlaps(self, other: Disc) -> Bool {
  @center.squared_distance(other.center) < (@radius + other.radius).pow(2)
}
