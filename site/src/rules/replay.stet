// The page keeps only a game's deal and moves. These proofs show that nothing else is needed.
import ./cards { Deal }
import ./game { Game, are_legal, played_out }
import ./run { Place }

// Any game that play can reach, whatever was refused on the way, is what its save replays to.
pub fn reached(deal: Deal, tries: [Place]) -> Game {
  claim Game(result.deal).after(result.moves) == result

  start = Game(deal)
  var game = copy start
  for place in tries {
    invariant game == played_out(start, game.moves) and are_legal(start, game.moves)

    _ = game.play(place)
  }

  game
}

// Replaying all but the last move gives back the whole game as it was before that move.
pub fn undo_takes_back_one_move(deal: Deal, tries: [Place], place: Place) -> Bool {
  claim result

  before = reached(deal, tries)
  var game = copy before
  if not game.play(place) { return true }
  Game(game.deal).after(game.moves[..game.moves.size - 1]) == before
}
