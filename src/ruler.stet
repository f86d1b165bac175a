// Draws the ruler, which shows the stated sizes at the chart's own scale.
import markup
import ./ink { Pen, Spot, Theme, label }
import ./rules { Rules }

pub fn draw(rules: Rules, theme: Theme) -> Html {
  var parts = List<Html>()
  for (name, length, y) in [("smallest", rules.min_size, 1132), ("largest", rules.max_size, 1162)] {
    left = Spot(165, y)
    right = left.moved(length, 0)
    ticks = [left, right].map(end => ink.line(end.moved(0, -6), end.moved(0, 6)))
    parts.push(label("{name} {length}", left.moved(-14, 6), 18, theme.faint, :end))
    parts.push(
      ink.group("ruler", Pen { color: theme.faint, width: "2" }, ticks + [ink.line(left, right)])
    )
  }

  Html.join(parts)
}
