// Chooses the marks of a pattern's stars from their magnitudes. A lower one is a brighter star.
pub type Brightness = dim | modest | middling | bright

// A star has the first of these marks whose limit it's under, and otherwise it's dim.
pub const limits = [(Brightness.bright, 1.5), (Brightness.middling, 2.5), (Brightness.modest, 3.5)]

pub fn marks(magnitudes: [F64]) -> List<Brightness> {
  require magnitudes.size >= 2
  claim result.size == magnitudes.size

  var chosen = magnitudes.map(own_mark)

  // The sort is stable, so a tie goes to the star that's named first.
  ranking = List.filled_by(magnitudes.size, i => i).sorted_by(i => magnitudes[i])
  for i in ranking[..2] { chosen[i] = :bright }
  chosen
}

fn own_mark(magnitude: F64) -> Brightness {
  for (mark, limit) in limits {
    if magnitude < limit { return mark }
  }

  :dim
}
