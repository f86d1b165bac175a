// Draws the cards that picture the patterns, in a panel beside the chart.
import markup
import ./blur { would_blur }
import ./ink { Dots, Pen, Spot, Theme, Zoom, label, whole }
import ./magnitude { Brightness }
import ./pattern { Pattern }
import ./point { Point }

pub data Area { corner: Point, width: Int, height: Int }

pub const panel = Area { corner: Point(1160, 135), width: 500, height: 810 }
const card_gap = 12

// This pattern's card is too small to show all of its stars.
pub data Blurred { pattern: Text }

// A card's heading and margins need this much room each way.
const roomy_side = 220

// The room below a card's stars, which is its narrowest margin.
const card_foot = 24

// What a card is drawn on, in its own units, and the zoom for its stars' marks. A small card's
// canvas is larger than its area, and the picture shrinks it as a whole.
data Canvas { width: Int, height: Int, zoom: Zoom }

// A card's stars, with all that decides the size of their marks.
data Marks { stars: List<(Spot, Brightness)>, dots: Dots, zoom: Zoom }

type CardStars = Marks where not would_blur(it.stars, it.dots, it.zoom)

pub fn draw(patterns: [Pattern], dots: Dots, theme: Theme) -> List<Html> {
  List.filled_by(
    patterns.size,
    i => draw_card(patterns[i], i, card_area(i, patterns.size), dots, theme),
  )
}

fn card_area(index: Size, count: Size) -> Area {
  var columns = 1
  while count.ceil_div(columns) > columns * 3 / 2 + 2 { columns += 1 }
  width = (panel.width + card_gap) / columns
  height = panel.height / count.ceil_div(columns)
  corner = panel.corner.plus(Point(index % columns * width, index / columns * height))
  Area { corner, width: width - card_gap, height: height - card_gap }
}

fn Canvas.new(area: Area, dots: Dots) -> Canvas {
  side = min(area.width, area.height)
  if side >= roomy_side {
    return Canvas { width: area.width, height: area.height, zoom: 1 }
  }

  width = area.width * roomy_side / side
  height = area.height * roomy_side / side

  // A legend shows each mark at the sky's size, so then the marks mustn't shrink with the rest.
  shrinking = max(ratio(framed(width), area.width), ratio(framed(height), area.height))
  Canvas { width, height, zoom: if dots.has_legend { shrinking } else { 1 } }
}

// The view takes in one more unit on each side, for the card's frame.
fn framed(length: Int) -> Int { length + 2 }

fn ratio(length: Int, shown: Int) -> Zoom {
  one: Zoom = 1
  (one * length).div(shown, :half_even)
}

fn Canvas.view_box(self) -> Text { "-1 -1 {framed(@width)} {framed(@height)}" }

fn Canvas.room_for_stars(self) -> Area {
  Area { corner: Point(26, 66), width: @width - 52, height: @height - 66 - card_foot }
}

// On the smallest cards, a bright star's points may reach into the gap between two cards.
fn Canvas.overflow(self) -> Literal? {
  if ink.bright_reach(@zoom) > whole(card_foot) { "visible" } else { none }
}

fn draw_card(pattern: Pattern, index: Size, area: Area, dots: Dots, theme: Theme) -> Html {
  canvas = Canvas(area, dots)
  spots = fit(pattern.stars, canvas.room_for_stars())
  stars = List.filled_by(spots.size, i => (spots[i], pattern.mark(i) else :middling))
  marks = Marks { stars, dots, zoom: canvas.zoom }
  shown = CardStars.of(marks) else fail Blurred { pattern: pattern.name }

  pen = Pen { color: theme.accent(index), width: "2" }
  """
    <svg class="card" x="{area.corner.x}" y="{area.corner.y}" width="{area.width}"
     height="{area.height}" viewBox="{canvas.view_box()}" overflow="{canvas.overflow()}">
    <rect width="{canvas.width}" height="{canvas.height}" rx="12" fill="{theme.sky}" stroke="{theme.frame}"/>
    {ink.badge(Spot(27, 27), index, theme)}
    {draw_heading(pattern, canvas.width, theme)}
    {ink.group("lines", pen, ink.stick_figure(spots, pattern.lines))}
    {draw_stars(shown, theme)}</svg>\n
    """
}

fn draw_stars(shown: CardStars, theme: Theme) -> List<Html> {
  shown.stars.map(((spot, mark)) => ink.star(spot, mark, shown.dots, theme, shown.zoom))
}

// A span fits above the stars too, so that they're as large as on any other card.
fn draw_heading(pattern: Pattern, width: Int, theme: Theme) -> List<Html> {
  font_size = ink.font_size_to_fit(pattern.name, width - 60).clamp(1, 22)
  atlas = pattern.atlas else return [label(pattern.name, Spot(49, 34), font_size, theme.text)]
  [
    label(pattern.name, Spot(49, 27), font_size, theme.text),
    label("{atlas.span}° across", Spot(49, 49), 15, theme.faint),
  ]
}

// The spots are the stars, moved and resized with no rounding at all. They're the same way up, as y
// grows downward on a page.
spec fn is_to_scale(spots: [Spot], stars: [Point], scale: Int) -> Bool {
  scale > 0 and spots.size == stars.size and every i in 0..stars.size {
    spots[i].x.units - spots[0].x.units == (stars[i].x - stars[0].x) * scale
      and spots[0].y.units - spots[i].y.units == (stars[i].y - stars[0].y) * scale
  }
}

// Scales a pattern's stars to fill the area.
fn fit(stars: [Point], area: Area) -> List<Spot> {
  // A reader has only the card, so it has to be the very shape that the sky was checked against.
  claim any scale: Int { is_to_scale(result, stars, scale) }

  var low = stars[0], high = stars[0]
  for star in stars {
    low = Point(min(low.x, star.x), min(low.y, star.y))
    high = Point(max(high.x, star.x), max(high.y, star.y))
  }

  // Only the scale and the margins are rounded. A straight pattern may have no width or no height.
  extent = high.minus(low)
  scale = min(
    whole(area.width).div(max(extent.x, 1), :down),
    whole(area.height).div(max(extent.y, 1), :down),
  )
  if scale <= 0 {
    panic("no pattern is over 10,000 across, so a card always has room")
  }

  left = whole(area.corner.x) + (whole(area.width) - scale * extent.x).div(2, :down)
  top = whole(area.corner.y) + (whole(area.height) - scale * extent.y).div(2, :down)
  spots = stars.map(star => {
    Spot { x: left + scale * (star.x - low.x), y: top + scale * (high.y - star.y) }
  })

  prove is_to_scale(spots, stars, scale.units)
  spots
}
