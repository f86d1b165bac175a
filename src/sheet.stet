// Lays out a whole page: the chart, with the patterns and the instructions alongside.
import markup
import ./cards { panel }
import ./chart { View }
import ./ink { Pen, Spot, Theme, label }
import ./magnitude { Brightness, bright_limit, middling_limit, modest_limit }
import ./point { Point }
import ./puzzle { Puzzle }
import ./rules { Rules }
import ./sky { Hidden }

// The page has the shape of an A4 sheet on its side.
const page = Point(1700, 1200)

pub fn svg(puzzle: Puzzle, view: View, seed: u64, theme: Theme) -> Text uses nothing {
  page_around(chart.draw(puzzle, view, theme), puzzle, view, seed, theme)
}

fn page_around(drawn_chart: Html, puzzle: Puzzle, view: View, seed: u64, theme: Theme) -> Text {
  title = match view {
    :sky => "Find the Hidden Constellation"
    :key => "The Key"
  }

  sheet: Html = """
    <svg xmlns="http://www.w3.org/2000/svg" viewBox="0 0 {page.x} {page.y}"
     font-family="Georgia, 'Times New Roman', serif" stroke-linecap="round">
    <title>{title}, no. {seed}</title>
    <rect width="{page.x}" height="{page.y}" fill="{theme.page}"/>
    {label(title, Spot(panel.corner.x, 72), 37, theme.text)}
    {label("Sky no. {seed} · {puzzle.stars.size} stars", Spot(panel.corner.x, 108), 20, theme.faint)}
    {drawn_chart}
    {draw_ruler(puzzle.rules, theme)}
    {cards.draw(puzzle.sky.hidden.map(hidden => hidden.pattern), chart.dots_for(puzzle), theme)}
    {draw_footer(notes(puzzle, view), puzzle.uses_atlas(), theme)}
    </svg>\n
    """
  sheet.xml()
}

// Outside the chart, nothing on the page depends on where any star is.
pub proof fn page_hides_the_solution(a: Puzzle, b: Puzzle, drawn: Html, seed: u64, theme: Theme) {
  require a.rules == b.rules, a.stars.size == b.stars.size
  require a.sky.hidden.size == b.sky.hidden.size and every i, hidden in a.sky.hidden {
    hidden.pattern == b.sky.hidden[i].pattern and hidden.decoys.size == b.sky.hidden[i].decoys.size
  }

  claim if page_around(drawn, a, :sky, seed, theme) returns first
      and page_around(drawn, b, :sky, seed, theme) returns second {
    first == second
  }

  prove a.sky.hidden.map(hidden => hidden.pattern) == b.sky.hidden.map(hidden => hidden.pattern)
  prove a.sky.hidden.sum(hidden => hidden.decoys.size)
    == b.sky.hidden.sum(hidden => hidden.decoys.size)
  prove notes(a, :sky) == notes(b, :sky)
}

fn notes(puzzle: Puzzle, view: View) -> List<Text> {
  rules = puzzle.rules
  decoys = puzzle.sky.hidden.sum(hidden => hidden.decoys.size)
  var lines = List<Text>()
  match view {
    :sky => {
      lines.push("Each pattern is in the sky exactly once. It may be turned")
      mirroring = if rules.may_mirror { "and it may be" } else { "but it is never" }
      lines.push("and resized, {mirroring} mirrored.")
      sizes = "from {rules.min_size} to {rules.max_size}"
      if puzzle.uses_atlas() {
        lines.push("Start with its bright stars, which are bright in the sky too.")
        lines.push("Its size, between its farthest stars, is {sizes}.")
      } else {
        lines.push("Start with its two bright stars, which are bright in the sky too.")
        lines.push("Its size, the distance between them, is {sizes}.")
      }

      lines.push("A star is in place if it is within {rules.tolerance} of where it belongs.")
      if decoys > 0 {
        lines.push("Beware of {decoys.with_noun("decoy", "decoys")}! A decoy has one star that is")
        lines.push("out of place by more than {rules.miss}.")
      }
    }
    :key => {
      lines.push("Solid lines join the real constellations.")
      if decoys > 0 {
        lines.push("Dotted lines join the decoys. A small empty ring shows")
        lines.push("where each decoy's stray star should have been.")
      }

      if puzzle.sky.hidden.any(has_dotted_ring) {
        lines.push("A dotted ring marks a decoy's star that is on no line.")
      }
    }
  }

  lines
}

fn has_dotted_ring(hidden: Hidden) -> Bool {
  not hidden.decoys.is_empty() and not hidden.pattern.lone_stars().is_empty()
}

// The legend's room comes from the notes. Smaller cards would blur more patterns, and the key may
// have a decoy's empty place in any corner of the chart.
fn draw_footer(lines: [Text], has_legend: Bool, theme: Theme) -> List<Html> {
  below = Spot(panel.corner.x, panel.corner.y + panel.height)
  if not has_legend { return draw_notes(lines, below.moved(0, 32), 29, theme) }
  [draw_legend(below.moved(0, 175), theme)] + draw_notes(lines, below.moved(0, 10), 23, theme)
}

fn draw_notes(lines: [Text], first: Spot, spacing: Int, theme: Theme) -> List<Html> {
  List.filled_by(lines.size, i => label(lines[i], first.moved(0, spacing * i), 18, theme.text))
}

// The entries are indented, to clear the end of the longest ruler.
fn draw_legend(at: Spot, theme: Theme) -> Html {
  entries: List<(Brightness, Spot, Text)> = [
    (:bright, at.moved(24, 21), "under {bright_limit}, or one of its pattern's two brightest"),
    (:middling, at.moved(24, 45), "under {middling_limit}"),
    (:modest, at.moved(154, 45), "under {modest_limit}"),
    (:dim, at.moved(284, 45), "{modest_limit} or fainter"),
  ]
  marks = entries.flat_map(((mark, spot, meaning)) => [
    ink.star(spot, mark, :distinct, theme),
    label(meaning, spot.moved(18, 5), 16, theme.faint),
  ])

  """
    <g class="legend">
    {label("For cards with degrees, the marks show magnitude:", at, 16, theme.faint)}
    {marks}</g>\n
    """
}

// Shows the stated sizes at the chart's own scale.
fn draw_ruler(rules: Rules, theme: Theme) -> Html {
  var parts = List<Html>()
  for (name, length, y) in [("smallest", rules.min_size, 1132), ("largest", rules.max_size, 1162)] {
    left = Spot(165, y)
    right = left.moved(length, 0)
    ticks = [left, right].map(end => ink.line(end.moved(0, -6), end.moved(0, 6)))
    parts.push(label("{name} {length}", left.moved(-14, 6), 18, theme.faint, :end))
    parts.push(
      ink.group("ruler", Pen { color: theme.faint, width: "2" }, ticks + [ink.line(left, right)])
    )
  }

  Html.join(parts)
}
