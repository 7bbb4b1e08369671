test "a ring turns either way, past the top" {
  ace: Card? = Card { rank: 1, suit: :moons }
  two: Card? = Card { rank: 2, suit: :moons }
  ring: Ring = [ace, none, none, none, none, none, two]
  expect turned(ring, 2) == [none, two, ace, none, none, none, none]
  expect turned(ring, -1) == [none, none, none, none, none, two, ace]
}

test "two places on different rings meet exactly once in seven beats" {
  inner = each(0..5)
  outer = each(inner + 1..6)
  apart = each(0..7)
  var meetings = 0
  for beat in 1..=7 {
    if spoke_after(0, pace(inner) * beat) == spoke_after(apart, pace(outer) * beat) {
      meetings += 1
    }
  }

  expect meetings == 1
}
