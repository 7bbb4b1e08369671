// What the marks on the rings promise: a card's countdown, and the glow on a gap.
import ./bystanders { lands_from, lands_or_leaves, next_runs }
import ../circle { Circle }
import ../forecast {
  Beat, Offer, carried, departure, forecast, horizon, left_alone, offer_at, points_in_reach,
  stepped,
}
import ../game { Game }
import ../run { Place, is_in_a_run }

proof fn rides_until_a_run(circle: Circle, place: Place, beats: Size) {
  require beats <= horizon
  require every i in 0..beats { stepped(left_alone(circle, i)) returns _ }

  spec has_left = any i in 0..beats {
    is_in_a_run(carried(place, i + 1), next_runs(left_alone(circle, i)))
  }

  claim left_alone(circle, beats).card_at(carried(place, beats))
    == if has_left { none } else { circle.card_at(place) }

  if beats == 0 { return }
  rides_until_a_run(circle, place, beats - 1)
  prove carried(carried(place, beats), -1) == carried(place, beats - 1)
  lands_from(left_alone(circle, beats - 1), carried(place, beats))
  lands_or_leaves(left_alone(circle, beats - 1), carried(place, beats))
}

proof fn ends_at_the_first_run(shown: [Beat], place: Place, beats: Size) {
  require beats <= shown.size <= horizon and every i, beat in shown { beat.number == i + 1 }
  claim (departure(shown, place) is some(beat) and beat.number <= beats)
    == any i in 0..beats { is_in_a_run(carried(place, i + 1), shown[i].runs) }
}

// A card stays on its ring until its countdown ends, and is gone from then on.
pub proof fn a_countdown_comes_true(
  circle: Circle,
  is_card_placed: Bool,
  to_dawn: Int?,
  place: Place,
  beats: Size,
) {
  require beats <= horizon
  require forecast(circle, is_card_placed: is_card_placed, to_dawn: to_dawn) returns _

  spec shown = forecast(circle, is_card_placed: is_card_placed, to_dawn: to_dawn)

  require departure(shown, place) returns _

  spec has_ended = departure(shown, place) is some(beat) and beat.number <= beats
  claim left_alone(circle, beats).card_at(carried(place, beats))
    == if has_ended { none } else { circle.card_at(place) }

  rides_until_a_run(circle, place, beats)
  ends_at_the_first_run(shown, place, beats)
  prove every i in 0..beats { shown[i].runs == next_runs(left_alone(circle, i)) }
}

fn previewed_glow(game: Game, place: Place) -> Offer? {
  require game.accepts(place)

  spec without = points_in_reach(forecast(game.circle, to_dawn: game.to_dawn()))
  claim game.card() is some(card)
    and result == offer_at(game.circle, card, place, without, game.to_dawn())

  prove game.circle_with_card(none) == game.circle
  points_without = points_in_reach(game.preview(none))
  shown = game.preview(place)
  Offer { place, beat: try departure(shown, place), gain: points_in_reach(shown) - points_without }
}

// A gap glows just if the preview has the card leave when it's tried there, and with that preview's
// beat and points.
pub fn a_glow_matches_the_preview(game: Game, glow: Offer) -> Bool {
  claim result

  game.glows().has(glow) == (game.accepts(glow.place) and previewed_glow(game, glow.place) == glow)
}
