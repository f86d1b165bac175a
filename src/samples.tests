// Patterns and settings that several modules' tests share.
import ./magnitude { Brightness }
import ./pattern { Atlas, Line, Pattern }
import ./point { Point }
import ./pose { Figure, Matching, Pose }
import ./puzzle { Puzzle }
import ./rules { Rules, usual_rules }
import ./sky { Decoy, Hidden, Sky }

pub const usual_matching = Matching {
  min_size: 160,
  max_size: 320,
  tolerance: 4,
  may_mirror: false,
}

pub const mirror_rules = Rules { ..usual_rules, may_mirror: true }
pub const either_way = Matching { ..usual_matching, may_mirror: true }
pub const unmoved = Pose { turn: Point(1, 0), shift: Point(0, 0), divisor: 1, is_mirrored: false }

pub fn points(pairs: [(Int, Int)]) -> List<Point> { pairs.map(((x, y)) => Point(x, y)) }

pub fn shape(name: Str, pairs: [(Int, Int)]) -> Pattern {
  Pattern(name, points(pairs), []) else panic("a sample has to be a valid pattern")
}

pub fn from_atlas(drawing: Pattern, marks: [Brightness]) -> Pattern {
  Pattern(drawing.name, drawing.stars, drawing.lines, Atlas { span: 18.6, marks })
    else panic("it's as valid as the drawing")
}

// Its size is 200, and its first two stars are its anchors.
pub fn kite() -> Pattern { shape("Kite", [(0, 0), (200, 0), (140, 70), (120, -50)]) }

pub fn hidden_kite() -> Hidden {
  Hidden { pattern: kite(), answer: Figure { stars: kite().stars, pose: unmoved } }
}

// The kite's answer, one decoy and one field star.
pub fn kite_puzzle() -> Puzzle {
  pattern = Pattern("Kite", kite().stars, [Line { from: 0, to: 2 }]) else panic("it's valid")
  stars = points([(-300, 250), (-100, 250), (-160, 360), (-180, 200)])
  decoy = Decoy { figure: Figure { stars, pose: Pose { ..unmoved, shift: stars[0] } }, stray: 2 }
  hidden = Hidden { ..hidden_kite(), pattern, decoys: [decoy] }
  Puzzle(Sky { hidden: [hidden], field: [Point(0, -400)] }, usual_rules) else panic("it's fair")
}
