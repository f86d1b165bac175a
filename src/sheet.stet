// Lays out a whole page: the chart over its ruler, and beside it the cards over the notes.
import markup
import ./cards { panel }
import ./chart { View }
import ./ink { Dots, Spot, Theme, label }
import ./legend
import ./notes
import ./point { Point }
import ./puzzle { Puzzle }
import ./ruler

// The page has the shape of an A4 sheet on its side.
const page = Point(1700, 1200)

pub fn svg(puzzle: Puzzle, view: View, seed: u64, theme: Theme) -> Text uses nothing {
  page_around(chart.draw(puzzle, view, theme), puzzle, view, seed, theme)
}

fn page_around(drawn_chart: Html, puzzle: Puzzle, view: View, seed: u64, theme: Theme) -> Text {
  title = match view {
    :sky => "Find the Hidden Constellation"
    :key => "The Key"
  }

  dots = chart.dots_for(puzzle)
  sheet: Html = """
    <svg xmlns="http://www.w3.org/2000/svg" viewBox="0 0 {page.x} {page.y}"
     font-family="Georgia, 'Times New Roman', serif" stroke-linecap="round">
    <title>{title}, no. {seed}</title>
    <rect width="{page.x}" height="{page.y}" fill="{theme.page}"/>
    {label(title, Spot(panel.corner.x, 72), 37, theme.text)}
    {label("Sky no. {seed} · {puzzle.stars.size} stars", Spot(panel.corner.x, 108), 20, theme.faint)}
    {drawn_chart}
    {ruler.draw(puzzle.rules, theme)}
    {cards.draw(puzzle.sky.hidden.map(hidden => hidden.pattern), dots, theme)}
    {draw_footer(notes.lines_for(puzzle, view), dots, theme)}
    </svg>\n
    """
  sheet.xml()
}

// Outside the chart, nothing on the page depends on where any star is.
pub proof fn page_hides_the_solution(a: Puzzle, b: Puzzle, drawn: Html, seed: u64, theme: Theme) {
  require a.rules == b.rules, a.stars.size == b.stars.size
  require a.sky.hidden.size == b.sky.hidden.size and every i, hidden in a.sky.hidden {
    hidden.pattern == b.sky.hidden[i].pattern and hidden.decoys.size == b.sky.hidden[i].decoys.size
  }

  claim if page_around(drawn, a, :sky, seed, theme) returns first
      and page_around(drawn, b, :sky, seed, theme) returns second {
    first == second
  }

  prove a.sky.hidden.map(hidden => hidden.pattern) == b.sky.hidden.map(hidden => hidden.pattern)
  prove a.sky.hidden.sum(hidden => hidden.decoys.size)
    == b.sky.hidden.sum(hidden => hidden.decoys.size)
  prove notes.lines_for(a, :sky) == notes.lines_for(b, :sky)
}

// The legend's room comes from the notes. Smaller cards would blur more patterns, and the key may
// have a decoy's empty place in any corner of the chart.
fn draw_footer(lines: [Text], dots: Dots, theme: Theme) -> List<Html> {
  below = Spot(panel.corner.x, panel.corner.y + panel.height)
  if not dots.has_legend { return notes.draw(lines, below.moved(0, 32), 29, theme) }
  [legend.draw(below.moved(0, 175), theme)] + notes.draw(lines, below.moved(0, 10), 23, theme)
}
