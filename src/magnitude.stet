// Chooses the marks of a pattern's stars from their magnitudes. A lower one is a brighter star.
pub type Brightness = dim | modest | middling | bright

pub const bright_limit = 1.5
pub const middling_limit = 2.5
pub const modest_limit = 3.5

spec fn stands_for(mark: Brightness, magnitude: F64) -> Bool {
  match mark {
    :bright => magnitude < 1.5
    :middling => 1.5 <= magnitude < 2.5
    :modest => 2.5 <= magnitude < 3.5
    :dim => 3.5 <= magnitude
  }
}

spec fn outranks(magnitudes: [F64], a: Int, b: Int) -> Bool {
  magnitudes[a] < magnitudes[b] or (magnitudes[a] == magnitudes[b] and a < b)
}

spec fn are_two_brightest(magnitudes: [F64], first: Int, second: Int) -> Bool {
  0 <= first < magnitudes.size
    and 0 <= second < magnitudes.size
    and first != second
    and every i in 0..magnitudes.size {
      i == first
        or i == second
        or (outranks(magnitudes, first, i) and outranks(magnitudes, second, i))
    }
}

pub fn marks(magnitudes: [F64]) -> List<Brightness> {
  require magnitudes.size >= 2, magnitudes.all(each => each.is_finite())
  claim result.size == magnitudes.size
  claim any first: Int, second: Int {
    are_two_brightest(magnitudes, first, second) and every i, mark in result {
      if i == first or i == second { mark is :bright } else { stands_for(mark, magnitudes[i]) }
    }
  }

  var chosen = magnitudes.map(own_mark)

  // The sort is stable, so a tie goes to the star that's named first.
  ranking = List.filled_by(magnitudes.size, i => i).sorted_by(i => magnitudes[i])
  for i in ranking[..2] { chosen[i] = :bright }
  prove are_two_brightest(magnitudes, ranking[0], ranking[1])
  chosen
}

fn own_mark(magnitude: F64) -> Brightness {
  if magnitude < bright_limit { return :bright }
  if magnitude < middling_limit { return :middling }
  if magnitude < modest_limit { :modest } else { :dim }
}
