// Lays out a whole page: the chart, with the patterns and the instructions alongside.
import markup
import ./chart { View }
import ./ink { Dots, Pen, Spot, Theme, Zoom, label, whole }
import ./magnitude { Brightness, bright_limit, middling_limit, modest_limit }
import ./pattern { Pattern }
import ./point { Point }
import ./puzzle { Puzzle }
import ./rules { Rules }
import ./sky { Hidden }

// The page has the shape of an A4 sheet on its side.
const page = Point(1700, 1200)

data Area { corner: Point, width: Int, height: Int }

const panel = Area { corner: Point(1160, 135), width: 500, height: 810 }
const card_gap = 12

// A card with a shorter side than this is shrunk.
const roomy_side = 220

// The room below a card's stars, which is its narrowest margin.
const card_foot = 24

// A star that's lost under another would have the reader looking for the wrong pattern.
type CardStars = List<(Spot, Brightness)>
  where ink.are_apart(it.map(star => star.0)),
    ink.are_apart(it.filter(star => star.1 is :bright).map(star => star.0), ink.bright_gap)

// This pattern's card is too small to show all of its stars.
pub data Blurred { pattern: Text }

pub fn svg(puzzle: Puzzle, view: View, seed: u64, theme: Theme) -> Text uses nothing {
  page_around(chart.draw(puzzle, view, theme), puzzle, view, seed, theme)
}

fn page_around(drawn_chart: Html, puzzle: Puzzle, view: View, seed: u64, theme: Theme) -> Text {
  title = match view {
    :sky => "Find the Hidden Constellation"
    :key => "The Key"
  }

  sheet: Html = """
    <svg xmlns="http://www.w3.org/2000/svg" viewBox="0 0 {page.x} {page.y}"
     font-family="Georgia, 'Times New Roman', serif" stroke-linecap="round">
    <title>{title}, no. {seed}</title>
    <rect width="{page.x}" height="{page.y}" fill="{theme.page}"/>
    {label(title, Spot(panel.corner.x, 72), 37, theme.text)}
    {label("Sky no. {seed} · {puzzle.stars.size} stars", Spot(panel.corner.x, 108), 20, theme.faint)}
    {drawn_chart}
    {draw_ruler(puzzle.rules, theme)}
    {draw_cards(puzzle.sky.hidden.map(hidden => hidden.pattern), chart.dots_for(puzzle), theme)}
    {draw_footer(notes(puzzle, view), puzzle.uses_atlas(), theme)}
    </svg>\n
    """
  sheet.xml()
}

// Outside the chart, nothing on the page depends on where any star is.
pub proof fn page_hides_the_solution(a: Puzzle, b: Puzzle, drawn: Html, seed: u64, theme: Theme) {
  require a.rules == b.rules, a.stars.size == b.stars.size
  require a.sky.hidden.size == b.sky.hidden.size and every i, hidden in a.sky.hidden {
    hidden.pattern == b.sky.hidden[i].pattern and hidden.decoys.size == b.sky.hidden[i].decoys.size
  }

  claim if page_around(drawn, a, :sky, seed, theme) returns first
      and page_around(drawn, b, :sky, seed, theme) returns second {
    first == second
  }

  prove a.sky.hidden.map(hidden => hidden.pattern) == b.sky.hidden.map(hidden => hidden.pattern)
  prove a.sky.hidden.sum(hidden => hidden.decoys.size)
    == b.sky.hidden.sum(hidden => hidden.decoys.size)
  prove notes(a, :sky) == notes(b, :sky)
}

fn notes(puzzle: Puzzle, view: View) -> List<Text> {
  rules = puzzle.rules
  decoys = puzzle.sky.hidden.sum(hidden => hidden.decoys.size)
  var lines = List<Text>()
  match view {
    :sky => {
      lines.push("Each pattern is in the sky exactly once. It may be turned")
      mirroring = if rules.may_mirror { "and it may be" } else { "but it is never" }
      lines.push("and resized, {mirroring} mirrored.")
      sizes = "from {rules.min_size} to {rules.max_size}"
      if puzzle.uses_atlas() {
        lines.push("Start with its bright stars, which are bright in the sky too.")
        lines.push("Its size, between its farthest stars, is {sizes}.")
      } else {
        lines.push("Start with its two bright stars, which are bright in the sky too.")
        lines.push("Its size, the distance between them, is {sizes}.")
      }

      lines.push("A star is in place if it is within {rules.tolerance} of where it belongs.")
      if decoys > 0 {
        lines.push("Beware of {decoys.with_noun("decoy", "decoys")}! A decoy has one star that is")
        lines.push("out of place by more than {rules.miss}.")
      }
    }
    :key => {
      lines.push("Solid lines join the real constellations.")
      if decoys > 0 {
        lines.push("Dotted lines join the decoys. A small empty ring shows")
        lines.push("where each decoy's stray star should have been.")
      }

      if puzzle.sky.hidden.any(has_dotted_ring) {
        lines.push("A dotted ring marks a decoy's star that is on no line.")
      }
    }
  }

  lines
}

fn has_dotted_ring(hidden: Hidden) -> Bool {
  not hidden.decoys.is_empty() and not hidden.pattern.lone_stars().is_empty()
}

// The legend's room comes from the notes. Smaller cards would blur more patterns, and the key may
// have a decoy's empty place in any corner of the chart.
fn draw_footer(lines: [Text], has_legend: Bool, theme: Theme) -> List<Html> {
  below = Spot(panel.corner.x, panel.corner.y + panel.height)
  if not has_legend { return draw_notes(lines, below.moved(0, 32), 29, theme) }
  [draw_legend(below.moved(0, 175), theme)] + draw_notes(lines, below.moved(0, 10), 23, theme)
}

fn draw_notes(lines: [Text], first: Spot, spacing: Int, theme: Theme) -> List<Html> {
  List.filled_by(lines.size, i => label(lines[i], first.moved(0, spacing * i), 18, theme.text))
}

// The entries are indented, to clear the end of the longest ruler.
fn draw_legend(at: Spot, theme: Theme) -> Html {
  entries: List<(Brightness, Spot, Text)> = [
    (:bright, at.moved(24, 21), "under {bright_limit}, or one of its pattern's two brightest"),
    (:middling, at.moved(24, 45), "under {middling_limit}"),
    (:modest, at.moved(154, 45), "under {modest_limit}"),
    (:dim, at.moved(284, 45), "{modest_limit} or fainter"),
  ]
  marks = entries.flat_map(((mark, spot, meaning)) => [
    ink.star(spot, mark, :distinct, theme),
    label(meaning, spot.moved(18, 5), 16, theme.faint),
  ])

  """
    <g class="legend">
    {label("For cards with degrees, the marks show magnitude:", at, 16, theme.faint)}
    {marks}</g>\n
    """
}

// Shows the stated sizes at the chart's own scale.
fn draw_ruler(rules: Rules, theme: Theme) -> Html {
  var parts = List<Html>()
  for (name, length, y) in [("smallest", rules.min_size, 1132), ("largest", rules.max_size, 1162)] {
    left = Spot(165, y)
    right = left.moved(length, 0)
    ticks = [left, right].map(end => ink.line(end.moved(0, -6), end.moved(0, 6)))
    parts.push(label("{name} {length}", left.moved(-14, 6), 18, theme.faint, :end))
    parts.push(
      ink.group("ruler", Pen { color: theme.faint, width: "2" }, ticks + [ink.line(left, right)])
    )
  }

  Html.join(parts)
}

fn draw_cards(patterns: [Pattern], dots: Dots, theme: Theme) -> List<Html> {
  List.filled_by(
    patterns.size,
    i => draw_card(patterns[i], i, card_area(i, patterns.size), dots, theme),
  )
}

fn card_area(index: Size, count: Size) -> Area {
  var columns = 1
  while count.ceil_div(columns) > columns * 3 / 2 + 2 { columns += 1 }
  width = (panel.width + card_gap) / columns
  height = panel.height / count.ceil_div(columns)
  corner = panel.corner.plus(Point(index % columns * width, index / columns * height))
  Area { corner, width: width - card_gap, height: height - card_gap }
}

// A card that's too small for its marks is drawn larger, and then shrunk as a whole.
fn draw_card(pattern: Pattern, index: Size, area: Area, dots: Dots, theme: Theme) -> Html {
  side = min(area.width, area.height)
  width = area.width * max(side, roomy_side) / side
  height = area.height * max(side, roomy_side) / side

  // Where a dot gives a magnitude, it has to come out on the page at the size that the sky has.
  is_enlarged = dots is :distinct and side < roomy_side
  zoom: Zoom = if is_enlarged { undo_shrinking(width + 2, height + 2, area) } else { 1 }

  inside = Area { corner: Point(26, 66), width: width - 52, height: height - 66 - card_foot }
  stars = fit(pattern.stars, inside)
  marked = List.filled_by(stars.size, i => (stars[i], pattern.mark(i) else :middling))
  shown = CardStars.of(marked) else fail Blurred { pattern: pattern.name }
  if ink.have_overlap(shown, dots, zoom) { fail Blurred { pattern: pattern.name } }
  marks = shown.map(((spot, mark)) => ink.star(spot, mark, dots, theme, zoom))

  // On the smallest cards, a bright star's points may reach into the gap between two cards.
  overflow: Literal? = if ink.bright_reach(zoom) > whole(card_foot) { "visible" } else { none }

  """
    <svg class="card" x="{area.corner.x}" y="{area.corner.y}" width="{area.width}"
     height="{area.height}" viewBox="-1 -1 {width + 2} {height + 2}" overflow="{overflow}">
    <rect width="{width}" height="{height}" rx="12" fill="{theme.sky}" stroke="{theme.frame}"/>
    {ink.badge(Spot(27, 27), index, theme)}
    {draw_heading(pattern, width, theme)}
    {ink.group("lines", Pen { color: theme.accent(index), width: "2" }, ink.stick_figure(stars, pattern.lines))}
    {marks}</svg>\n
    """
}

// Returns the zoom that makes up for shrinking a view of this size to fit the area.
fn undo_shrinking(width: Int, height: Int, area: Area) -> Zoom {
  one: Zoom = 1
  max((one * width).div(area.width, :half_even), (one * height).div(area.height, :half_even))
}

// A span fits above the stars too, so that they're as large as on any other card.
fn draw_heading(pattern: Pattern, width: Int, theme: Theme) -> List<Html> {
  font_size = ink.font_size_to_fit(pattern.name, width - 60).clamp(1, 22)
  atlas = pattern.atlas else return [label(pattern.name, Spot(49, 34), font_size, theme.text)]
  [
    label(pattern.name, Spot(49, 27), font_size, theme.text),
    label("{atlas.span}° across", Spot(49, 49), 15, theme.faint),
  ]
}

// The spots are the stars, moved and resized with no rounding at all. They're the same way up, as y
// grows downward on a page.
spec fn is_to_scale(spots: [Spot], stars: [Point], scale: Int) -> Bool {
  scale > 0 and spots.size == stars.size and every i in 0..stars.size {
    spots[i].x.units - spots[0].x.units == (stars[i].x - stars[0].x) * scale
      and spots[0].y.units - spots[i].y.units == (stars[i].y - stars[0].y) * scale
  }
}

// Scales a pattern's stars to fill the area.
fn fit(stars: [Point], area: Area) -> List<Spot> {
  // A reader has only the card, so it has to be the very shape that the sky was checked against.
  claim any scale: Int { is_to_scale(result, stars, scale) }

  var low = stars[0], high = stars[0]
  for star in stars {
    low = Point(min(low.x, star.x), min(low.y, star.y))
    high = Point(max(high.x, star.x), max(high.y, star.y))
  }

  // Only the scale and the margins are rounded. A straight pattern may have no width or no height.
  extent = high.minus(low)
  scale = min(
    whole(area.width).div(max(extent.x, 1), :down),
    whole(area.height).div(max(extent.y, 1), :down),
  )
  if scale <= 0 {
    panic("no pattern is over 10,000 across, so a card always has room")
  }

  left = whole(area.corner.x) + (whole(area.width) - scale * extent.x).div(2, :down)
  top = whole(area.corner.y) + (whole(area.height) - scale * extent.y).div(2, :down)
  spots = stars.map(star => {
    Spot { x: left + scale * (star.x - low.x), y: top + scale * (high.y - star.y) }
  })

  prove is_to_scale(spots, stars, scale.units)
  spots
}
