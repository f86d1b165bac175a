// Patterns and settings that several modules' tests share.
import ./magnitude { Brightness }
import ./pattern { Atlas, Pattern }
import ./point { Point }
import ./pose { Figure, Matching, Pose }
import ./rules { Rules, usual_rules }
import ./sky { Hidden }

pub const usual_matching = Matching {
  min_size: 160,
  max_size: 320,
  tolerance: 4,
  may_mirror: false,
}

pub const mirror_rules = Rules { ..usual_rules, may_mirror: true }
pub const either_way = Matching { ..usual_matching, may_mirror: true }
pub const unmoved = Pose { turn: Point(1, 0), shift: Point(0, 0), divisor: 1, is_mirrored: false }

pub fn points(pairs: [(Int, Int)]) -> List<Point> { pairs.map(((x, y)) => Point(x, y)) }

pub fn shape(name: Str, pairs: [(Int, Int)]) -> Pattern {
  Pattern(name, points(pairs), []) else panic("a sample has to be a valid pattern")
}

pub fn from_atlas(drawing: Pattern, marks: [Brightness]) -> Pattern {
  Pattern(drawing.name, drawing.stars, drawing.lines, Atlas { span: 18.6, marks })
    else panic("it's as valid as the drawing")
}

// Its size is 200, and its first two stars are its anchors.
pub fn kite() -> Pattern { shape("Kite", [(0, 0), (200, 0), (140, 70), (120, -50)]) }

pub fn hidden_kite() -> Hidden {
  Hidden { pattern: kite(), answer: Figure { stars: kite().stars, pose: unmoved } }
}
