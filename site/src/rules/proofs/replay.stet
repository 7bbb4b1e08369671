// The page keeps only a game's deal, mode and moves. These proofs show that nothing else is needed.
import ../cards { Deal }
import ../dawn { Mode }
import ../game { Game, are_legal, played_out }
import ../run { Place }

// Any game that play can reach, whatever was refused on the way, is what its save replays to.
pub fn reached(deal: Deal, mode: Mode, tries: [Place]) -> Game {
  claim Game(result.deal, mode: result.mode).after(result.moves) == result

  start = Game(deal, mode: mode)
  var game = copy start
  for place in tries {
    invariant game == played_out(start, game.moves) and are_legal(start, game.moves)

    _ = game.play(place)
  }

  game
}

// Replaying all but the last move gives back the whole game as it was before that move, and
// before any closing beats that followed it.
pub fn undo_takes_back_one_move(deal: Deal, mode: Mode, tries: [Place], place: Place) -> Bool {
  claim result

  before = reached(deal, mode, tries)
  var game = copy before
  if not game.play(place) { return true }
  end = game.after_closing()
  Game(end.deal, mode: end.mode).after(end.moves[..end.moves.size - 1]) == before
}
