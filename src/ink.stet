// Colors, and the SVG marks that the pictures are made of. Here y grows downward, as on a page.
import markup
import unicode
import ./magnitude { Brightness }
import ./pattern { Line }

// A card's stars fall between whole units, and rounding them would change the pattern's shape.
pub type Coordinate = Decimal(4)

// A place on the page.
pub data Spot { x: Coordinate, y: Coordinate }

pub fn Spot.new(x: Int, y: Int) -> Spot { Spot { x: whole(x), y: whole(y) } }

pub fn Spot.moved(self, right: Int, down: Int) -> Spot {
  Spot { x: @x + whole(right), y: @y + whole(down) }
}

pub fn whole(length: Int) -> Coordinate {
  one: Coordinate = 1
  one * length
}

fn number(value: Coordinate) -> Text { value.text().without_trailing_zeros() }

expect [number(100), number(0), number(-0.25), number(7.0001)] == ["100", "0", "-0.25", "7.0001"]

pub table Theme | page: Str | sky: Str  | star: Str | text: Str | faint: Str | frame: Str {
  night         | "#070b18" | "#101a38" | "#fff8e7" | "#e9edf8" | "#a3b0d0"  | "#41527f"
  paper         | "#ffffff" | "#ffffff" | "#111111" | "#111111" | "#555555"  | "#999999"
}

const night_accents: List<Text> = ["#ffc857", "#5fd4e8", "#ff8fb1", "#9be584", "#bfa2ff", "#ff9c5f"]
const paper_accents: List<Text> = ["#b26a00", "#00758f", "#c2255c", "#2b7a1f", "#6741d9", "#8a3b12"]

// The color of the pattern at this position on the sheet.
pub fn Theme.accent(self, index: Size) -> Text {
  match self {
    :night => night_accents[index % night_accents.size]
    :paper => paper_accents[index % paper_accents.size]
  }
}

// A sheet draws all its stars with one set of dots. Where they can stand for magnitudes, they
// differ more, and a legend explains them.
pub table Dots | has_legend: Bool {
  subtle       | false
  distinct     | true
}

table radius(brightness: Brightness, dots: Dots) -> Coordinate {
  :dim      | :subtle   => 2.6
  :modest   | :subtle   => 3.1
  :middling | :subtle   => 3.6
  :dim      | :distinct => 2
  :modest   | :distinct => 3
  :middling | :distinct => 4
  :bright   | _         => 5
}

// How many times its usual size a star's mark is drawn.
pub type Zoom = Decimal(4)

fn zoomed(length: Coordinate, zoom: Zoom) -> Coordinate {
  length.mul(zoom, :half_even) else panic("a mark is far larger than the page")
}

pub fn dot_radius(brightness: Brightness, dots: Dots, zoom: Zoom) -> Coordinate {
  zoomed(radius(brightness, dots), zoom)
}

// A bright star's points end this far from its center.
pub fn bright_reach(zoom: Zoom) -> Coordinate { zoomed(11, zoom) }

pub fn star(at: Spot, brightness: Brightness, dots: Dots, theme: Theme, zoom: Zoom = 1) -> Html {
  size = number(dot_radius(brightness, dots, zoom))
  dot: Html = """
    <circle class="star" cx="{number(at.x)}" cy="{number(at.y)}" r="{size}" fill="{theme.star}"/>\n
    """
  if brightness is not :bright { return dot }

  // Each side of a point goes `a` one way and `b` the other.
  reach = bright_reach(zoom)
  waist = zoomed(3, zoom)
  (a, b) = (number(waist), number(reach - waist))
  sides = "{a} {b} {b} {a}-{b} {a}-{a} {b}-{a}-{b}-{b}-{a} {b}-{a}"
  """
    <path d="M{number(at.x)} {number(at.y - reach)}l{sides}z" fill="{theme.star}"/>{dot}
    """
}

// Rings and lines take their color and width from the group that they're in.
pub fn ring(at: Spot, radius: Int) -> Html {
  """
    <circle cx="{number(at.x)}" cy="{number(at.y)}" r="{radius}"/>\n
    """
}

// A dotted line starts `offset` into its dots.
pub fn line(from: Spot, to: Spot, offset: Coordinate = 0) -> Html {
  shift: Text? = if offset == 0 { none } else { number(offset) }
  """
    <line x1="{number(from.x)}" y1="{number(from.y)}" x2="{number(to.x)}" y2="{number(to.y)}" stroke-dashoffset="{shift}"/>\n
    """
}

pub fn stick_figure(stars: [Spot], lines: [Line]) -> List<Html> {
  lines.map(each => line(stars[each.from], stars[each.to]))
}

pub data Pen { color: Text, width: Text = "1", dashes: Text = "none", fill: Text = "none" }

pub fn group(class: Str, pen: Pen, marks: [Html]) -> Html {
  """
    <g class="{class}" fill="{pen.fill}" stroke="{pen.color}" stroke-width="{pen.width}"
     stroke-dasharray="{pen.dashes}">\n{marks}</g>\n
    """
}

pub type Align = start | middle | end

pub fn label(text: Str, at: Spot, size: Int, color: Str, align: Align = :start) -> Html {
  """
    <text x="{number(at.x)}" y="{number(at.y)}" font-size="{size}" fill="{color}"
     text-anchor="{align.name}">{text}</text>\n
    """
}

pub fn font_size_to_fit(text: Str, width: Int) -> Int {
  width * 10 / max(text.char_list().sum(tenths_of_em), 1)
}

// The viewer chooses the font, so this errs on the wide side.
fn tenths_of_em(letter: Char) -> Int {
  match letter {
    ' ' | 'I' | 'f' | 'i' | 'j' | 'l' | 't' => 4
    'm' | 'w' => 9
    'M' | 'W' => 10
    'A'..='Z' => 8
    _ if unicode.char_width(letter) == 2 => 13
    _ if unicode.is_lower(letter) or letter.is_digit() => 6
    else => 10
  }
}

pub const badge_radius = 13

// A pattern's number in its color, which ties its card to its place in the key.
pub fn badge(at: Spot, index: Size, theme: Theme) -> Html {
  numeral = label("{index + 1}", at.moved(0, 6), 17, theme.page, :middle)
  group("badge", Pen { color: "none", fill: theme.accent(index) }, [
    ring(at, badge_radius),
    numeral,
  ])
}
