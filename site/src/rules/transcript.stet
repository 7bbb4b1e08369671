// A game as it's written down, in a save or a backup. It's replayed from its moves, so neither can
// hold a position that the rules can't reach.
import ./cards { Deal }
import ./dawn { Mode }
import ./game { Game }
import ./run { Place }

pub data Transcript { deal: Deal, mode: Mode, moves: List<Place> }

// The game after as many of the moves as can be played, and after any closing beats.
pub fn Transcript.replayed(self) -> Game { Game(@deal, mode: @mode).after(@moves).after_closing() }

// This is none unless every move can be played.
pub fn Transcript.played_in_full(self) -> Game? {
  game = @replayed()
  if game.moves == @moves { game } else { none }
}
