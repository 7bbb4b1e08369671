// The preview's promise, in terms of the two calls that the page makes: `preview` and `play`.
import ./bystanders { bystanders_ride_along, has_later_cards }
import ../circle { full_means_no_gaps, gap_count }
import ../forecast { cards_placed_in, carried, left_alone }
import ../game { Game }
import ../run { Place, is_in_a_run }

// Why a game stopped following its preview.
pub type Outcome = all_came_true | ended_as_shown | no_legal_move_given | later_card_left | differed

// Takes a preview, aimed at the first move or not, and then plays the moves beside it. Whatever
// they are, each beat has the runs, the cards, the points and the gaps that were shown, and the
// game ends just before the first beat that was "too late". The closing beats are those that were
// marked. Only a later card's joining a run can change that.
pub fn follow_preview(start: Game, moves: [Place], is_aimed: Bool) -> Outcome {
  claim result != :differed

  first = moves.first() else return :no_legal_move_given
  if not start.accepts(first) { return :no_legal_move_given }
  aim = if is_aimed { some(first) } else { none }
  shown = start.preview(aim)
  spec seen = start.circle_with_card(aim)

  // The later cards are those that the preview didn't have. This is where they are now.
  var game = copy start, later_cards = List<Place>()
  for i, beat in shown {
    invariant i > 0 or (game == start and later_cards.is_empty())
    invariant i == 0 or has_later_cards(game.circle, left_alone(seen, i), later_cards)
    invariant i == 0 or gap_count(game.circle) == shown[i - 1].gaps_left

    // Each later card has cost one gap.
    invariant i == 0
      or gap_count(game.circle)
        == gap_count(left_alone(seen, i)) - cards_placed_in(i, start.to_dawn()) + Int(is_aimed)
    invariant game.mode == start.mode and game.beats() == start.beats() + i

    proof full_means_no_gaps(game.circle)
    if game.is_over() {
      return if shown[i..].any(later => later.is_in_reach) { :differed } else { :ended_as_shown }
    }

    if not beat.is_in_reach or beat.is_closing != game.is_closing() { return :differed }

    before = copy game
    var move: Place? = none
    if game.is_closing() {
      game.dance()
    } else {
      place = moves.get(i) else return :no_legal_move_given
      if not game.play(place) { return :no_legal_move_given }
      if i > 0 or not is_aimed { later_cards.push(place) }
      move = place
    }

    landed = later_cards.map(card => carried(card, 1))
    if landed.any(card => is_in_a_run(card, game.last_runs)) { return :later_card_left }

    proof bystanders_ride_along(
      before.circle_with_card(move),
      left_alone(seen, i),
      later_cards,
      landed,
    )
    later_cards = landed
    if game.last_runs != beat.runs { return :differed }
    if game.score - before.score != beat.points() { return :differed }
    if game.circle.gaps().size != beat.gaps_left { return :differed }
  }

  :all_came_true
}
