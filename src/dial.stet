// The chart's round frame, and where a place in the sky is on the page.
import markup
import ./ink { Pen, Spot, Theme }
import ./point { Point }
import ./rules { sky_radius }

const center = Point(580, 570)
const rim = sky_radius + 22

pub fn on_page(star: Point) -> Spot { Spot(center.x + star.x, center.y - star.y) }

pub fn draw(theme: Theme) -> Html {
  middle = Spot(center.x, center.y)
  var marks: List<Html> = [ink.ring(middle, rim + 14), ink.ring(middle, rim)]
  for degrees in 0..360 by 5 {
    length = if degrees % 30 == 0 { 14 } else { 6 }
    marks.push("""
      <path d="M{center.x + rim} {center.y}h{length}" transform="rotate({degrees} {center.x} {center.y})"/>\n
      """)
  }

  ink.group("dial", Pen { color: theme.frame, width: "1.5", fill: theme.sky }, marks)
}
