// The proofs are about calls that return, and this checks that they do.
import ../recordings { place_of }

test "deal 1's glowing gap is previewed with its points, and no others" {
  [glow] = Game(1).glows() else panic("expected one glow")
  expect previewed_glow(Game(1), place_of("27")) == glow and glow.gain == 30
  expect a_glow_matches_the_preview(Game(1), Offer { ..glow, gain: each(30, 60) })
}
