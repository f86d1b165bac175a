test "a star that's exactly at a limit has the fainter mark" {
  expect marks([-1.5, 0.0, 1.49, 1.5, 2.49, 2.5, 3.49, 3.5])
    == [:bright, :bright, :bright, :middling, :middling, :modest, :modest, :dim]
}

test "the two brightest are bright however faint they are, and a tie goes to the first" {
  expect marks([6.0, 5.0, 7.0, 4.0]) == [:dim, :bright, :dim, :bright]
  expect marks([4.0, 4.0, 4.0]) == [:bright, :bright, :dim]
  expect marks([2.3, 2.2, 2.2, 0.0]) == [:middling, :bright, :middling, :bright]
}

test "a star is bright if it's under 1.5, or at most one comes before it" (tenths: List<i8>) {
  magnitudes = tenths.map(step => F64(30 + step % 20) / 10.0) + [3.0, 3.0]
  for i, mark in marks(magnitudes) {
    own = magnitudes[i]
    ahead =
      magnitudes[..i].count(other => other <= own) + magnitudes[i..].count(other => other < own)
    expect (mark is :bright) == (own < 1.5 or ahead < 2)
  }
}
