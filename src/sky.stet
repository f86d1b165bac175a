// A sky while it's being made, and the breaking up of its accidental copies.
import ./pattern { Pattern }
import ./point { Point }
import ./pose { Figure, Matching, are_among }
import ./search { Lookalike, lookalikes }

// A near miss, which would be a copy but for the star at position `stray`.
pub data Decoy { figure: Figure, stray: Size } where stray < figure.stars.size

// A pattern, with all that's been planted for it.
pub data Hidden { pattern: Pattern, answer: Figure, decoys: List<Decoy> = [] }

// The field is the stars that belong to no answer or decoy, oldest first.
pub data Sky { hidden: List<Hidden> = [], field: List<Point> = [] }

// Where the stray star should have been, to the nearest whole unit.
pub fn Decoy.empty_place(self, pattern: Pattern) -> Point {
  @figure.pose.place(pattern.stars[@stray])
}

// Whether `star` is within `miss` of the empty place, as it is before it's rounded.
pub fn Decoy.is_spoiled_by(self, star: Point, pattern: Pattern, miss: Size) -> Bool {
  @figure.pose.puts_within(pattern.stars[@stray], star, miss)
}

spec fn Hidden.planted(self) -> [Point] {
  @answer.stars + @decoys.flat_map(decoy => decoy.figure.stars)
}

// The stars of every answer and decoy, and the field. One that's in two of them is listed twice.
pub spec fn Sky.planted(self) -> [Point] { @hidden.flat_map(hidden => hidden.planted()) + @field }

pub spec fn Hidden.has_figure(self, figure: Figure) -> Bool {
  figure == @answer or any decoy in @decoys { figure == decoy.figure }
}

// No other pattern, and no other figure, has this star.
pub spec fn Sky.has_only_in(self, star: Point, owner: Hidden, figure: Figure) -> Bool {
  every hidden in @hidden {
    (if hidden.answer.stars.has(star) { hidden == owner and hidden.answer == figure })
      and every decoy in hidden.decoys {
        if decoy.figure.stars.has(star) { hidden == owner and decoy.figure == figure }
      }
  }
}

// A star that's planted only once is one part, of one figure, of one pattern.
pub proof fn has_one_role(sky: Sky, owner: Hidden, figure: Figure, star: Point) {
  require sky.planted().count_of(star) <= 1
  require sky.hidden.has(owner), owner.has_figure(figure), figure.stars.has(star)
  claim figure.stars.count_of(star) == 1 and sky.has_only_in(star, owner, figure)

  is_in_one_piece(sky.hidden, hidden => hidden.planted(), star)
  is_in_one_piece(owner.decoys, decoy => decoy.figure.stars, star)

  prove every hidden in sky.hidden {
    every decoy in hidden.decoys {
      if decoy.figure.stars.has(star) { hidden.planted().has(star) }
    }
  }

  prove every decoy in owner.decoys {
    if decoy.figure.stars.has(star) { decoy.figure == figure }
  }
}

proof fn is_in_one_piece<T: Exact>(owners: [T], piece: fn(T) -> [Point], star: Point) {
  require owners.flat_map(piece).count_of(star) <= 1
  claim every owner in owners {
    piece(owner).count_of(star) <= owners.flat_map(piece).count_of(star)
  }

  claim every i in 0..owners.size {
    every j in 0..i {
      not (piece(owners[i]).has(star) and piece(owners[j]).has(star))
    }
  }

  if not owners.is_empty() { is_in_one_piece(owners[..owners.size - 1], piece, star) }
}

pub fn Hidden.stars(self) -> List<Point> {
  claim result == @planted()
  claim are_among(@answer.stars, result)

  @answer.stars + @decoys.flat_map(decoy => decoy.figure.stars)
}

pub fn Sky.stars(self) -> List<Point> {
  claim result == @planted()
  claim every hidden in @hidden { are_among(hidden.answer.stars, result) }

  @hidden.flat_map(hidden => hidden.stars()) + @field
}

// Every copy of the pattern among these stars is made of the answer's own stars.
pub spec fn Hidden.is_only_copy(self, stars: [Point], matching: Matching) -> Bool {
  every figure: Figure {
    if figure.is_copy_among(stars, @pattern, matching) { are_among(figure.stars, @answer.stars) }
  }
}

// Returns the pattern's lookalikes that have a star from outside its answer.
pub fn Hidden.accidents(self, stars: [Point], matching: Matching) -> List<Lookalike> {
  claim if result.is_empty() { @is_only_copy(stars, matching) }

  lookalikes(stars, @pattern, matching)
    .filter(found => found.stars.any(star => not @answer.stars.has(star)))
}

pub fn Sky.accidents(self, matching: Matching) -> List<Lookalike> {
  claim if result.is_empty() {
    every hidden in @hidden { hidden.is_only_copy(@planted(), matching) }
  }

  stars = @stars()
  @hidden.flat_map(hidden => hidden.accidents(stars, matching))
}

// Removes field stars until no accident is left, and returns how many that took. The answers and
// decoys mustn't make an accident by themselves.
pub fn Sky.break_up_accidents(edit self, matching: Matching) -> Int {
  // Only the field loses stars.
  claim @hidden == old @hidden

  // Every star of every answer is still in the sky.
  claim every hidden in old @hidden { are_among(hidden.answer.stars, @stars()) }

  // Afterward, no pattern has a copy but its answer.
  claim every hidden in @hidden { hidden.is_only_copy(@planted(), matching) }

  // No star is added, and the result counts those that went.
  claim are_among(@field, old @field) and result == old @field.size - @field.size

  size_before = @field.size
  loop {
    accidents = @accidents(matching)
    if accidents.is_empty() { return size_before - @field.size }

    culprits = choose_culprits(accidents, @field)
    @field.retain(star => not culprits.has(star))
  }
}

// Picks the newest field star of each accident, unless the accident already loses a star. Sparing
// the older ones means that adding stars to a clean field never leaves it smaller than it was.
fn choose_culprits(accidents: [Lookalike], field: [Point]) -> Set<Point> {
  var culprits = Set<Point>()
  for accident in accidents {
    if accident.stars.any(star => culprits.has(star)) { continue }

    newest = field.last_where(star => accident.stars.has(star))
    culprits.add(newest else panic("the answers and decoys make an accident by themselves"))
  }

  culprits
}
