// The proofs are about calls that return, and this checks that they do.
test "any series of tries can be replayed, and its last move taken back" (
  deal: Deal,
  mode: Mode,
  tries: List<Place>,
) {
  game = reached(deal, mode, tries)
  expect Game(deal, mode: mode).after(game.moves) == game
  if game.circle.gaps().last() is some(gap) {
    expect undo_takes_back_one_move(deal, mode, tries, gap)
  }
}

test "a replay stops at the first move that's refused" {
  first = Place { ring: 1, spoke: 6 }
  replayed = Game(1).after([first, Place { ring: 5, spoke: 0 }, Place { ring: 0, spoke: 0 }])
  expect replayed.moves == [first] and replayed.score == 30
}
