// Reads the stars of an atlas, such as 5h36.2m,-1d12m,1.7.
import ./angle { Angle }
import ./problem { Problem }
import ./sphere { Direction }

pub data Place { right_ascension: Angle, declination: Angle }

pub data AtlasStar { place: Place, magnitude: F64 }

pub fn Place.direction(self) -> Direction {
  sphere.direction(@right_ascension.degrees(), @declination.degrees())
}

// Whether the word has hours or degrees, and so is meant as an atlas star, even if it's wrong.
pub fn has_angle(word: Str) -> Bool {
  for i in 1..word.size {
    if word[i - 1].is_digit() and word[i] is 'h' | 'd' { return true }
  }

  false
}

pub fn is_star(word: Str) -> Bool {
  _ = parse_star(word) catch _ { return false }
  true
}

// Returns the position of the star that the word names, after adding it if it's new.
pub fn find_or_add(edit stars: List<AtlasStar>, word: Str) -> Size {
  (place, magnitude) = parse_star(word)
  if stars.find_where(star => star.place == place) is some(known) {
    if magnitude is some(again) and again != stars[known].magnitude { fail Problem.two_magnitudes }
    return known
  }

  stars.push(AtlasStar { place, magnitude: magnitude else fail Problem.no_magnitude })
  stars.size - 1
}

fn parse_star(word: Str) -> (Place, F64?) {
  fields = word.split(',').list()
  if not (2 <= fields.size <= 3) { fail Problem.bad_atlas_star }
  place = Place {
    right_ascension: angle.parse_right_ascension(fields[0]),
    declination: angle.parse_declination(fields[1]),
  }

  if fields.size == 2 { return (place, none) }
  (place, fields[2].to_float() else fail Problem.bad_magnitude)
}
