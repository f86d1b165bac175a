// Chooses the marks of a pattern's stars from their magnitudes. A lower one is a brighter star.
pub type Brightness = dim | modest | middling | bright

pub const bright_limit = 1.5
pub const middling_limit = 2.5
pub const modest_limit = 3.5

pub fn marks(magnitudes: [F64]) -> List<Brightness> {
  require magnitudes.size >= 2
  claim result.size == magnitudes.size

  var chosen = magnitudes.map(own_mark)

  // The sort is stable, so a tie goes to the star that's named first.
  ranking = List.filled_by(magnitudes.size, i => i).sorted_by(i => magnitudes[i])
  for i in ranking[..2] { chosen[i] = :bright }
  chosen
}

fn own_mark(magnitude: F64) -> Brightness {
  if magnitude < bright_limit { return :bright }
  if magnitude < middling_limit { return :middling }
  if magnitude < modest_limit { :modest } else { :dim }
}
