// The proofs are about calls that return, and this checks that they do.
import ../recordings { moves_of }

test "any series of tries can be replayed, and its last move taken back" (
  deal: Deal,
  mode: Mode,
  tries: List<Place>,
) {
  game = reached(deal, mode, tries)
  expect Game(deal, mode: mode).after(game.moves) == game
  if game.circle.gaps().last() is some(gap) {
    expect undo_takes_back_one_move(deal, mode, tries, gap)
  }
}

test "a replay stops at the first move that's refused" {
  replayed = Game(1).after(moves_of("27 61 11"))
  expect replayed.moves == moves_of("27") and replayed.score == 30
}
