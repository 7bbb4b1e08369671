// Looks ahead. It steps a copy of the circle with the very code that the game plays by.
import ./cards { Card }
import ./circle { Circle, full_means_no_gaps, gap_count }
import ./dawn { closing_beats }
import ./ring { pace, spoke_after, spokes }
import ./run { Place, Run, is_in_a_run, points_for, runs_on }

// After this many beats the rings are back where they began, so there's nothing further to see.
pub const horizon = spokes

pub data Beat {
  // The next beat is number 1.
  number: Int,
  runs: List<Run>,
  // The gaps that will be left, if each card that's placed meanwhile makes no run.
  gaps_left: Int,
  // False if those cards would fill the last gap before this beat comes, or if it lies past dawn.
  is_in_reach: Bool,
  // True if it's in reach, and the stock will have run out before it.
  is_closing: Bool,
}

pub fn Beat.points(self) -> Int { points_for(@runs) }

// Where a place will be after some beats, or where it was if `beats` is negative.
pub fn carried(place: Place, beats: Int) -> Place {
  Place { ..place, spoke: spoke_after(place.spoke, pace(place.ring) * beats) }
}

pub fn stepped(circle: Circle) -> Circle {
  var next = copy circle
  _ = next.step()
  next
}

// The circle after some beats in which no card is placed.
pub spec fn left_alone(circle: Circle, beats: Int) -> Circle {
  if beats <= 0 { circle } else { stepped(left_alone(circle, beats - 1)) }
}

pub fn circle_after(circle: Circle, beats: Size) -> Circle {
  claim result == left_alone(circle, beats)

  var ahead = copy circle
  for done in 0..beats {
    invariant ahead == left_alone(circle, done)

    ahead = stepped(ahead)
  }

  ahead
}

// Here and below, `to_dawn` is how many beats the game has left, or none if it's Endless.
pub fn comes_by_dawn(number: Int, to_dawn: Int?) -> Bool { number <= (to_dawn else return true) }

// How many cards the next `beats` beats will place. The closing ones place none.
pub fn cards_placed_in(beats: Int, to_dawn: Int?) -> Int {
  min(beats, max((to_dawn else return beats) - closing_beats, 0))
}

pub spec fn counts_gaps(beat: Beat, circle: Circle, is_card_placed: Bool, to_dawn: Int?) -> Bool {
  to_come = cards_placed_in(beat.number, to_dawn) - Int(is_card_placed)
  spare = gap_count(left_alone(circle, beat.number)) - to_come
  beat.gaps_left == if beat.is_in_reach { spare } else { 0 }
}

// If the card for the next beat isn't in the circle yet, a gap is set aside for it.
pub fn forecast(circle: Circle, is_card_placed: Bool = false, to_dawn: Int? = none) -> List<Beat> {
  claim result.size == horizon
  claim every i, beat in result {
    beat.number == i + 1 and beat.runs == runs_on(left_alone(circle, i).turned_rings())
  }

  claim every i in 0..horizon { stepped(left_alone(circle, i)) returns _ }

  // Each card still to be placed takes a gap, and a beat comes only if the one before left a gap.
  claim result[0].is_in_reach
    == ((is_card_placed or gap_count(circle) > 0) and comes_by_dawn(1, to_dawn))
  claim every i in 1..horizon {
    result[i].is_in_reach == (result[i - 1].gaps_left > 0 and comes_by_dawn(i + 1, to_dawn))
  }

  claim every beat in result { counts_gaps(beat, circle, is_card_placed, to_dawn) }
  claim every beat in result {
    beat.is_closing == (beat.is_in_reach and to_dawn is some(last) and beat.number > last - 6)
  }

  proof full_means_no_gaps(circle)
  var ahead = copy circle, beats = List<Beat>()
  var has_room = is_card_placed or not circle.is_full()
  for number in 1..=horizon {
    invariant beats.size == number - 1 and ahead == left_alone(circle, number - 1)
    invariant every i in 0..number - 1 { stepped(left_alone(circle, i)) returns _ }
    invariant has_room
      == if number == 1 {
        is_card_placed or gap_count(circle) > 0
      } else {
        beats[number - 2].gaps_left > 0
      }

    runs = ahead.step()
    is_in_reach = has_room and comes_by_dawn(number, to_dawn)
    cards = cards_placed_in(number, to_dawn)
    cards_to_come = if is_card_placed { cards - 1 } else { cards }
    gaps_left = if is_in_reach { ahead.gaps().size - cards_to_come } else { 0 }
    is_closing = is_in_reach and cards < number
    beats.push(Beat { number, runs, gaps_left, is_in_reach, is_closing })
    has_room = gaps_left > 0
  }

  beats
}

// The beat on which the card that's now at `place` will leave.
pub fn departure(beats: [Beat], place: Place) -> Beat? {
  beats.first_where(beat => is_in_a_run(carried(place, beat.number), beat.runs))
}

pub fn points_in_reach(beats: [Beat]) -> Int {
  beats.sum(beat => if beat.is_in_reach { beat.points() } else { 0 })
}

// A gap in which a card would join a run. `gain` is what that adds to the points in reach, and is
// negative if the new run would break up a better one.
pub data Offer { place: Place, beat: Beat, gain: Int }

pub fn Offer.label(self) -> Text {
  claim (result == "late") == not @beat.is_in_reach

  if not @beat.is_in_reach { "late" } else if @gain < 0 { "−{-@gain}" } else { "+{@gain}" }
}

pub fn offers(circle: Circle, card: Card, to_dawn: Int? = none) -> List<Offer> {
  spec without = points_in_reach(forecast(circle, to_dawn: to_dawn))
  claim every offer in result {
    circle.is_gap(offer.place) and offer_at(circle, card, offer.place, without, to_dawn) == offer
  }

  claim every place in circle.gaps() {
    if offer_at(circle, card, place, without, to_dawn) is some(offer) { result.has(offer) }
  }

  points_without = points_in_reach(forecast(circle, to_dawn: to_dawn))
  circle.gaps().filter_map(place => offer_at(circle, card, place, points_without, to_dawn))
}

pub fn offer_at(
  circle: Circle,
  card: Card,
  place: Place,
  points_without: Int,
  to_dawn: Int?,
) -> Offer? {
  var tried = copy circle
  tried.put(card, place)
  beats = forecast(tried, is_card_placed: true, to_dawn: to_dawn)
  Offer { place, beat: try departure(beats, place), gain: points_in_reach(beats) - points_without }
}
