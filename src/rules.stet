// The numbers that a puzzle promises. All lengths are in the sky's units.
import ./pattern { Pattern }
import ./pose { Matching }

// The sky is a disc around the origin.
pub const sky_radius = 500
pub const sky_width = 2 * sky_radius

// The page has room for a mark this far from the sky's center, in x and in y.
pub const page_reach = 565

// Stars are kept more than this far apart, so that no two of them blur into one.
pub const star_gap = 16

// An eye can't be sure of an error that's no more than a bright dot's radius.
const unseen_error = 5

// No sky has more stars than this, since each takes up a disc that's as wide as the gap.
pub const max_stars = (sky_width + star_gap).pow(2) / star_gap.pow(2)

pub type Length = Int where 1 <= it <= sky_width

// `miss` is the distance that a decoy's stray star has to exceed. With `may_mirror`, the sheet
// says that a pattern may be mirrored, so a mirror image is a copy.
pub data Rules {
  min_size: Length,
  max_size: Length,
  tolerance: Length,
  miss: Length,
  may_mirror: Bool,
}

pub const usual_rules = Rules {
  min_size: 160,
  max_size: 320,
  tolerance: 4,
  miss: 30,
  may_mirror: false,
}

pub fn Rules.matching(self) -> Matching {
  Matching {
    min_size: @min_size,
    max_size: @max_size,
    tolerance: @tolerance,
    may_mirror: @may_mirror,
  }
}

// Nudging and resizing a pattern can share a stray star's error among the other stars, and so hide
// it. A decoy therefore has to fail this much kinder test too.
pub fn Rules.lenient_matching(self) -> Matching {
  Matching {
    min_size: 0,
    max_size: sky_width,
    tolerance: max(2 * @tolerance, unseen_error),
    may_mirror: @may_mirror,
  }
}

// A real constellation is always hidden as it looks overhead. Its decoys are too, or they'd stand
// out.
pub fn Rules.may_flip(self, pattern: Pattern) -> Bool { @may_mirror and pattern.atlas is none }
