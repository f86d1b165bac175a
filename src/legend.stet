// Draws the legend, which says what magnitude each of the stars' marks stands for.
import markup
import ./ink { Spot, Theme, label }
import ./magnitude { Brightness, bright_limit, middling_limit, modest_limit }

// The entries are indented, to clear the end of the longest ruler.
pub fn draw(at: Spot, theme: Theme) -> Html {
  entries: List<(Brightness, Spot, Text)> = [
    (:bright, at.moved(24, 21), "under {bright_limit}, or one of its pattern's two brightest"),
    (:middling, at.moved(24, 45), "under {middling_limit}"),
    (:modest, at.moved(154, 45), "under {modest_limit}"),
    (:dim, at.moved(284, 45), "{modest_limit} or fainter"),
  ]
  marks = entries.flat_map(((mark, spot, meaning)) => [
    ink.star(spot, mark, :distinct, theme),
    label(meaning, spot.moved(18, 5), 16, theme.faint),
  ])

  """
    <g class="legend">
    {label("For cards with degrees, the marks show magnitude:", at, 16, theme.faint)}
    {marks}</g>\n
    """
}
