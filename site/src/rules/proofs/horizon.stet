// Seven beats are all that there is to see: unless a card is placed, no run comes after them.
import ./bystanders { lands_at, lands_from, lands_or_leaves, next_runs }
import ../cards { Card }
import ../circle { Circle }
import ../forecast { carried, horizon, left_alone, stepped }
import ../ring { Spoke }
import ../run { Place, line_on }
import ../spoke { Span, is_run, runs_to_clear }

proof fn same_cards_are_a_run(line: [Card?], other: [Card?], span: Span) {
  require is_run(line, span)
  require every ring in span.from..span.to { other.get(ring) == line.get(ring) }
  claim is_run(other, span)
}

// A beat leaves no run standing, not even among the cards of one that lost a shared card.
pub proof fn no_run_is_left_standing(circle: Circle, spoke: Spoke, span: Span) {
  require stepped(circle) returns _
  claim not is_run(line_on(stepped(circle).rings, spoke), span)

  spec line = line_on(circle.turned_rings(), spoke)
  if not is_run(line_on(stepped(circle).rings, spoke), span) { return }
  prove every ring in span.from..span.to {
    line.get(ring) == some(stepped(circle).rings[ring][spoke])
      and every cleared in runs_to_clear(line) { not cleared.has(ring) }
  } by {
    lands_or_leaves(circle, Place { ring, spoke })
  }

  prove is_run(line, span)
}

// Any card that's still there has just been carried round.
proof fn is_carried_round(circle: Circle, from: Size, beats: Size, place: Place) {
  require beats <= horizon
  require every i in 0..from + beats { stepped(left_alone(circle, i)) returns _ }

  spec card = left_alone(circle, from + beats).card_at(place)
  claim card is none or card == left_alone(circle, from).card_at(carried(place, -beats))

  if beats == 0 { return }
  is_carried_round(circle, from, beats - 1, carried(place, -1))
  lands_or_leaves(left_alone(circle, from + beats - 1), place)
}

pub proof fn no_run_lies_beyond_the_horizon(circle: Circle, beyond: u32) {
  require every i in 0..=horizon + beyond { stepped(left_alone(circle, i)) returns _ }

  spec far = left_alone(circle, horizon + beyond)
  claim next_runs(far).is_empty()

  // Its cards would have been left standing on the same spoke a lap earlier.
  run = next_runs(far).first() else return
  spec near = left_alone(circle, beyond)
  prove every ring in run.span.from..run.span.to {
    line_on(stepped(near).rings, run.spoke).get(ring)
      == line_on(far.turned_rings(), run.spoke).get(ring)
  } by {
    spec place = Place { ring, spoke: run.spoke }
    prove lands_at(far, place) is not none
    lands_from(far, place)
    is_carried_round(circle, beyond + 1, horizon - 1, carried(place, -1))
  }

  same_cards_are_a_run(
    line_on(far.turned_rings(), run.spoke),
    line_on(stepped(near).rings, run.spoke),
    run.span,
  )
  no_run_is_left_standing(near, run.spoke, run.span)
}
