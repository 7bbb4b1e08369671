// The promises of Until dawn's end, in terms of the calls that the page makes.
import ../circle { gap_count }
import ../dawn { Result }
import ../forecast { counts_gaps, left_alone }
import ../game { Game, danced_out }
import ../run { Place }

// Tries the last card, places it, and dances every closing beat. There are no later cards, so all
// that was shown comes true: each beat's runs, points and gaps, and then the result.
pub fn the_last_card_comes_true(start: Game, aim: Place) -> Bool {
  claim result

  if start.cards_to_place() != 1 or not start.accepts(aim) { return true }
  (shown, foreseen) = (start.preview(aim), start.result_after(aim))
  var game = copy start
  _ = game.play(aim)
  if game.is_over() { return shown[0].gaps_left == 0 and foreseen is none }

  prove game.last_runs == shown[0].runs and game.score == start.score + shown[0].points()
  spec placed = game
  var score = start.score
  for i, beat in shown {
    invariant game == danced_out(placed, max(i - 1, 0))
    invariant game.cards_to_place() == 0 and game.closing_beats_danced == max(i - 1, 0)
    invariant game.circle == left_alone(start.circle_with_card(aim), max(i, 1))
    invariant score == if i == 0 { start.score } else { game.score }
    invariant i == 0 or shown[i - 1].gaps_left > 0

    if i > 0 { game.dance() }

    // The seven beats reach just to dawn, and the rings stand as the preview had them.
    prove beat.number == i + 1 and start.to_dawn() == 7
    prove game.circle == left_alone(start.circle_with_card(aim), beat.number)
    score += beat.points()
    if not beat.is_in_reach or game.last_runs != beat.runs or game.score != score { return false }
    if game.circle.gaps().size != beat.gaps_left { return false }
  }

  game.is_over()
    and foreseen == game.result_at_dawn()
    and foreseen == Result { cards_left: game.circle.card_count(), score }
}
