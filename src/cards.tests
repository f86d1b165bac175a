import ./samples { from_atlas, kite, points, shape }

test "a card's bright stars are its anchors" {
  pattern = shape("Kite", [(140, 70), (0, 0), (120, -50), (200, 0)])
  card = draw_card(pattern, 0, card_area(0, 1), :subtle, :night)
  stars = card.text().lines().filter(line => line.contains(`class="star"`))
  expect stars.map(star => star.contains(`r="5"`)) == [false, true, false, true]
}

test "an atlas card is refused only if its drawing's would be, or two bright dots would touch" {
  // The card draws these at a tenth of their size.
  gap = each(90, 91, 100, 101)
  drawing = shape("Double", [(0, 0), (gap, 0), (4480, 0)])
  neighbor = each(Brightness.all)
  pattern = from_atlas(drawing, [:bright, neighbor, :bright])
  if gap <= 90 or (gap <= 100 and neighbor is :bright) {
    expect draw_card(pattern, 0, card_area(0, 1), :distinct, :night) fails Blurred { .. }
  } else {
    _ = draw_card(pattern, 0, card_area(0, 1), :distinct, :night)
  }
}

test "a small card with a legend is also refused if two of its enlarged dots would overlap" {
  // The card draws these at a tenth of their size, and its marks at 1.48 times theirs.
  (first, second, least) = each(
    (Brightness.bright, Brightness.bright, 148),
    (Brightness.bright, Brightness.dim, 104),
    (Brightness.middling, Brightness.middling, 119),
    (Brightness.dim, Brightness.dim, 91),
  )
  gap = each(least - 1, least)
  pattern = from_atlas(shape("Double", [(0, 0), (gap, 0), (3050, 0)]), [first, second, :bright])
  if gap < least {
    expect draw_card(pattern, 0, card_area(0, 9), :distinct, :night) fails Blurred { .. }
  } else {
    _ = draw_card(pattern, 0, card_area(0, 9), :distinct, :night)
  }
}

test "on a sheet with no legend, a small card's marks shrink with it" {
  card = draw_card(kite(), 0, card_area(0, each(7, 9, 41)), :subtle, :night).text()
  expect card.count(`r="5"`) == 2 and card.count(`r="3.6"`) == 2 and not card.contains("overflow")
  expect card.count("l3 8 8 3-8 3-3 8-3-8-8-3 8-3z") == 2
}

test "a card keeps the pattern's shape, the right way up" {
  area = Area { corner: Point(10, 10), width: 100, height: 100 }
  expect fit(points([(0, 0), (2, 0), (0, 1)]), area) == [Spot(10, 85), Spot(110, 85), Spot(10, 35)]
  expect fit(points([(0, 0), (0, 1), (0, 4)]), area) == [Spot(60, 110), Spot(60, 85), Spot(60, 10)]
}

test "a card's stars aren't rounded to whole units" {
  area = Area { corner: Point(0, 0), width: 100, height: 100 }
  spots = fit(points([(0, 0), (10_000, 0), (3333, 1)]), area)
  expect ink.star(spots[2], :dim, :subtle, :night).text().contains(`cx="33.33" cy="49.995"`)
}

test "a pattern stays inside its area" (first: (i16, i16), rest: List<(i16, i16)>) {
  stars = [Point(first.0, first.1)] + rest.map(((x, y)) => Point(x, y))
  spots = fit(stars, Area { corner: Point(26, 66), width: 168, height: 130 })
  expect spots.all(spot => 26 <= spot.x <= 194 and 66 <= spot.y <= 196)
}

test "cards stay in the panel and don't overlap" {
  count = each(1, 2, 3, 4, 7, 11, 40, 300)
  areas = List.filled_by(count, i => card_area(i, count))
  for i, area in areas {
    expect area.width > 0 and area.corner.x + area.width <= panel.corner.x + panel.width
    expect area.height > 0 and area.corner.y + area.height <= panel.corner.y + panel.height
    for earlier in areas[..i] {
      expect earlier.corner.x + earlier.width < area.corner.x
        or earlier.corner.y + earlier.height < area.corner.y
    }
  }
}

// Whether a name that's so many thousandths of an em wide ends inside its card, among five cards.
fn fits_on_card(name: Str, width: Int) -> Bool {
  area = card_area(0, 5)
  card = draw_card(shape(name, [(0, 0), (2, 0), (0, 1)]), 0, area, :subtle, :night)
  rest = card.text().cut_text(`<text x="49" y="34" font-size="`).1 else panic("it has a name")
  font_size = rest.cut('"').0.to_int() else panic("it's a number")
  49 + font_size * width / 1000 < area.width
}

test "a name in capitals isn't cut off" {
  expect fits_on_card("SUMMER DIAMOND A", 10_390)  // This is its width in Times.
}

// Each has about its width in the wider of Georgia and Times, or in a font that stands in for them.
const glyphs: List<(Text, Int)> = [
  (" ", 250),
  ("i", 293),
  ("t", 346),
  ("r", 410),
  ("e", 484),
  ("n", 591),
  ("0", 614),
  ("w", 737),
  ("m", 880),
  ("A", 722),
  ("H", 815),
  ("M", 927),
  ("W", 976),
  ("&", 778),
  ("%", 833),
  ("@", 929),
  ("н", 600),
  ("Ж", 980),
  ("—", 1000),
  ("星", 1000),
  ("⭐", 1250),
]

test "any name fits on its card" (choices: [u8; 3], length: u8) {
  word = choices.map(choice => glyphs[choice % glyphs.size])
  letters = List.filled_by(length % 80, i => word[i % 3])
  expect fits_on_card(letters.map(letter => letter.0).join(""), letters.sum(letter => letter.1))
}
