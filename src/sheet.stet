// Lays out a whole page: the chart, with the patterns and the instructions alongside.
import markup
import ./chart { View }
import ./ink { Dots, Pen, Spot, Theme, label, whole }
import ./magnitude { Brightness }
import ./pattern { Pattern }
import ./point { Point }
import ./puzzle { Puzzle }
import ./rules { Rules }
import ./sky { Hidden }

// The page has the shape of an A4 sheet on its side.
const page = Point(1700, 1200)

data Area { corner: Point, width: Int, height: Int }

const panel = Area { corner: Point(1160, 135), width: 500, height: 810 }
const card_gap = 12

// A star that's lost under another would have the reader looking for the wrong pattern.
type CardStars = List<(Spot, Brightness)>
  where ink.are_apart(it.map(star => star.0)),
    ink.are_apart(it.filter(star => star.1 is :bright).map(star => star.0), ink.bright_gap)

// This pattern's card is too small to show all of its stars.
pub data Blurred { pattern: Text }

pub fn svg(puzzle: Puzzle, view: View, seed: u64, theme: Theme) -> Text uses nothing {
  page_around(chart.draw(puzzle, view, theme), puzzle, view, seed, theme)
}

fn page_around(drawn_chart: Html, puzzle: Puzzle, view: View, seed: u64, theme: Theme) -> Text {
  title = match view {
    :sky => "Find the Hidden Constellation"
    :key => "The Key"
  }

  sheet: Html = """
    <svg xmlns="http://www.w3.org/2000/svg" viewBox="0 0 {page.x} {page.y}"
     font-family="Georgia, 'Times New Roman', serif" stroke-linecap="round">
    <title>{title}, no. {seed}</title>
    <rect width="{page.x}" height="{page.y}" fill="{theme.page}"/>
    {label(title, Spot(panel.corner.x, 72), 37, theme.text)}
    {label("Sky no. {seed} · {puzzle.stars.size} stars", Spot(panel.corner.x, 108), 20, theme.faint)}
    {drawn_chart}
    {draw_ruler(puzzle.rules, theme)}
    {draw_cards(puzzle.sky.hidden.map(hidden => hidden.pattern), chart.dots_for(puzzle), theme)}
    {draw_notes(notes(puzzle, view), theme)}
    </svg>\n
    """
  sheet.xml()
}

// Outside the chart, nothing on the page depends on where any star is.
pub proof fn page_hides_the_solution(a: Puzzle, b: Puzzle, drawn: Html, seed: u64, theme: Theme) {
  require a.rules == b.rules, a.stars.size == b.stars.size
  require a.sky.hidden.size == b.sky.hidden.size and every i, hidden in a.sky.hidden {
    hidden.pattern == b.sky.hidden[i].pattern and hidden.decoys.size == b.sky.hidden[i].decoys.size
  }

  claim if page_around(drawn, a, :sky, seed, theme) returns first
      and page_around(drawn, b, :sky, seed, theme) returns second {
    first == second
  }

  prove a.sky.hidden.map(hidden => hidden.pattern) == b.sky.hidden.map(hidden => hidden.pattern)
  prove a.sky.hidden.sum(hidden => hidden.decoys.size)
    == b.sky.hidden.sum(hidden => hidden.decoys.size)
  prove notes(a, :sky) == notes(b, :sky)
}

fn notes(puzzle: Puzzle, view: View) -> List<Text> {
  rules = puzzle.rules
  decoys = puzzle.sky.hidden.sum(hidden => hidden.decoys.size)
  var lines = List<Text>()
  match view {
    :sky => {
      lines.push("Each pattern is in the sky exactly once. It may be turned")
      lines.push("and resized, but it is never mirrored.")
      lines.push("Start with its two bright stars, which are bright in the sky too.")
      lines.push(
        "Its size, the distance between them, is from {rules.min_size} to {rules.max_size}."
      )
      lines.push("A star is in place if it is within {rules.tolerance} of where it belongs.")
      if decoys > 0 {
        lines.push("Beware of {decoys.with_noun("decoy", "decoys")}! A decoy has one star that is")
        lines.push("out of place by more than {rules.miss}.")
      }
    }
    :key => {
      lines.push("Solid lines join the real constellations.")
      if decoys > 0 {
        lines.push("Dotted lines join the decoys. A small empty ring shows")
        lines.push("where each decoy's stray star should have been.")
      }

      if puzzle.sky.hidden.any(has_dotted_ring) {
        lines.push("A dotted ring marks a decoy's star that is on no line.")
      }
    }
  }

  lines
}

fn has_dotted_ring(hidden: Hidden) -> Bool {
  not hidden.decoys.is_empty() and not hidden.pattern.lone_stars().is_empty()
}

fn draw_notes(lines: [Text], theme: Theme) -> List<Html> {
  first = Spot(panel.corner.x, panel.corner.y + panel.height + 32)
  List.filled_by(lines.size, i => label(lines[i], first.moved(0, 29 * i), 18, theme.text))
}

// Shows the stated sizes at the chart's own scale.
fn draw_ruler(rules: Rules, theme: Theme) -> Html {
  var parts = List<Html>()
  for (name, length, y) in [("smallest", rules.min_size, 1132), ("largest", rules.max_size, 1162)] {
    left = Spot(165, y)
    right = left.moved(length, 0)
    ticks = [left, right].map(end => ink.line(end.moved(0, -6), end.moved(0, 6)))
    parts.push(label("{name} {length}", left.moved(-14, 6), 18, theme.faint, :end))
    parts.push(
      ink.group("ruler", Pen { color: theme.faint, width: "2" }, ticks + [ink.line(left, right)])
    )
  }

  Html.join(parts)
}

fn draw_cards(patterns: [Pattern], dots: Dots, theme: Theme) -> List<Html> {
  List.filled_by(
    patterns.size,
    i => draw_card(patterns[i], i, card_area(i, patterns.size), dots, theme),
  )
}

fn card_area(index: Size, count: Size) -> Area {
  var columns = 1
  while count.ceil_div(columns) > columns * 3 / 2 + 2 { columns += 1 }
  width = (panel.width + card_gap) / columns
  height = panel.height / count.ceil_div(columns)
  corner = panel.corner.plus(Point(index % columns * width, index / columns * height))
  Area { corner, width: width - card_gap, height: height - card_gap }
}

// A card that's too small for its marks is drawn larger, and then shrunk as a whole.
fn draw_card(pattern: Pattern, index: Size, area: Area, dots: Dots, theme: Theme) -> Html {
  side = min(area.width, area.height)
  width = area.width * max(side, 220) / side
  height = area.height * max(side, 220) / side

  inside = Area { corner: Point(26, 66), width: width - 52, height: height - 90 }
  stars = fit(pattern.stars, inside)
  marked = List.filled_by(stars.size, i => (stars[i], pattern.mark(i) else :middling))
  shown = CardStars.of(marked) else fail Blurred { pattern: pattern.name }
  marks = shown.map(((spot, mark)) => ink.star(spot, mark, dots, theme))

  font_size = ink.font_size_to_fit(pattern.name, width - 60).clamp(1, 22)
  """
    <svg class="card" x="{area.corner.x}" y="{area.corner.y}" width="{area.width}"
     height="{area.height}" viewBox="-1 -1 {width + 2} {height + 2}">
    <rect width="{width}" height="{height}" rx="12" fill="{theme.sky}" stroke="{theme.frame}"/>
    {ink.badge(Spot(27, 27), index, theme)}
    {label(pattern.name, Spot(49, 34), font_size, theme.text)}
    {ink.group("lines", Pen { color: theme.accent(index), width: "2" }, ink.stick_figure(stars, pattern.lines))}
    {marks}</svg>\n
    """
}

// The spots are the stars, moved and resized with no rounding at all. They're the same way up, as y
// grows downward on a page.
spec fn is_to_scale(spots: [Spot], stars: [Point], scale: Int) -> Bool {
  scale > 0 and spots.size == stars.size and every i in 0..stars.size {
    spots[i].x.units - spots[0].x.units == (stars[i].x - stars[0].x) * scale
      and spots[0].y.units - spots[i].y.units == (stars[i].y - stars[0].y) * scale
  }
}

// Scales a pattern's stars to fill the area.
fn fit(stars: [Point], area: Area) -> List<Spot> {
  // A reader has only the card, so it has to be the very shape that the sky was checked against.
  claim any scale: Int { is_to_scale(result, stars, scale) }

  var low = stars[0], high = stars[0]
  for star in stars {
    low = Point(min(low.x, star.x), min(low.y, star.y))
    high = Point(max(high.x, star.x), max(high.y, star.y))
  }

  // Only the scale and the margins are rounded. A straight pattern may have no width or no height.
  extent = high.minus(low)
  scale = min(
    whole(area.width).div(max(extent.x, 1), :down),
    whole(area.height).div(max(extent.y, 1), :down),
  )
  if scale <= 0 {
    panic("no pattern is over 10,000 across, so a card always has room")
  }

  left = whole(area.corner.x) + (whole(area.width) - scale * extent.x).div(2, :down)
  top = whole(area.corner.y) + (whole(area.height) - scale * extent.y).div(2, :down)
  spots = stars.map(star => {
    Spot { x: left + scale * (star.x - low.x), y: top + scale * (high.y - star.y) }
  })

  prove is_to_scale(spots, stars, scale.units)
  spots
}
