// Looks ahead. It steps a copy of the circle with the very code that the game plays by.
import ./cards { Card }
import ./circle { Circle, full_means_no_gaps, gap_count }
import ./ring { pace, spoke_after, spokes }
import ./run { Place, Run, is_in_a_run, points_for, runs_on }

// After this many beats the rings are back where they began, so there's nothing further to see.
pub const horizon = spokes

pub data Beat {
  // The next beat is number 1.
  number: Int,
  runs: List<Run>,
  // The gaps that will be left, if each card that's placed meanwhile makes no run.
  gaps_left: Int,
  // False if those cards would fill the last gap before this beat comes.
  is_in_reach: Bool,
}

pub fn Beat.points(self) -> Int { points_for(@runs) }

// Where a place will be after some beats, or where it was if `beats` is negative.
pub fn carried(place: Place, beats: Int) -> Place {
  Place { ..place, spoke: spoke_after(place.spoke, pace(place.ring) * beats) }
}

pub fn stepped(circle: Circle) -> Circle {
  var next = copy circle
  _ = next.step()
  next
}

// The circle after some beats in which no card is placed.
pub spec fn left_alone(circle: Circle, beats: Int) -> Circle {
  if beats <= 0 { circle } else { stepped(left_alone(circle, beats - 1)) }
}

pub fn circle_after(circle: Circle, beats: Size) -> Circle {
  claim result == left_alone(circle, beats)

  var ahead = copy circle
  for done in 0..beats {
    invariant ahead == left_alone(circle, done)

    ahead = stepped(ahead)
  }

  ahead
}

pub spec fn counts_gaps(beat: Beat, circle: Circle, is_card_placed: Bool) -> Bool {
  spare = gap_count(left_alone(circle, beat.number)) - beat.number + Int(is_card_placed)
  beat.gaps_left == if beat.is_in_reach { spare } else { 0 }
}

// If the card for the next beat isn't in the circle yet, a gap is set aside for it.
pub fn forecast(circle: Circle, is_card_placed: Bool = false) -> List<Beat> {
  claim result.size == horizon
  claim every i, beat in result {
    beat.number == i + 1 and beat.runs == runs_on(left_alone(circle, i).turned_rings())
  }

  claim every i in 0..horizon { stepped(left_alone(circle, i)) returns _ }

  // Each card still to be placed takes a gap, and a beat comes only if the one before left a gap.
  claim result[0].is_in_reach == (is_card_placed or gap_count(circle) > 0)
  claim every i in 1..horizon { result[i].is_in_reach == (result[i - 1].gaps_left > 0) }
  claim every beat in result { counts_gaps(beat, circle, is_card_placed) }

  proof full_means_no_gaps(circle)
  var ahead = copy circle, beats = List<Beat>()
  var is_in_reach = is_card_placed or not circle.is_full()
  for number in 1..=horizon {
    invariant beats.size == number - 1 and ahead == left_alone(circle, number - 1)
    invariant every i in 0..number - 1 { stepped(left_alone(circle, i)) returns _ }
    invariant is_in_reach
      == if number == 1 {
        is_card_placed or gap_count(circle) > 0
      } else {
        beats[number - 2].gaps_left > 0
      }

    runs = ahead.step()
    cards_to_come = if is_card_placed { number - 1 } else { number }
    gaps_left = if is_in_reach { ahead.gaps().size - cards_to_come } else { 0 }
    beats.push(Beat { number, runs, gaps_left, is_in_reach })
    is_in_reach = gaps_left > 0
  }

  beats
}

// The beat on which the card that's now at `place` will leave.
pub fn departure(beats: [Beat], place: Place) -> Beat? {
  beats.first_where(beat => is_in_a_run(carried(place, beat.number), beat.runs))
}

pub fn points_in_reach(beats: [Beat]) -> Int {
  beats.sum(beat => if beat.is_in_reach { beat.points() } else { 0 })
}

// A gap in which a card would join a run. `gain` is what that adds to the points in reach, and is
// negative if the new run would break up a better one.
pub data Offer { place: Place, beat: Beat, gain: Int }

pub fn Offer.label(self) -> Text {
  claim (result == "late") == not @beat.is_in_reach

  if not @beat.is_in_reach { "late" } else if @gain < 0 { "−{-@gain}" } else { "+{@gain}" }
}

pub fn offers(circle: Circle, card: Card) -> List<Offer> {
  spec without = points_in_reach(forecast(circle))
  claim every offer in result {
    circle.is_gap(offer.place) and offer_at(circle, card, offer.place, without) == offer
  }

  claim every place in circle.gaps() {
    if offer_at(circle, card, place, without) is some(offer) { result.has(offer) }
  }

  points_without = points_in_reach(forecast(circle))
  circle.gaps().filter_map(place => offer_at(circle, card, place, points_without))
}

pub fn offer_at(circle: Circle, card: Card, place: Place, points_without: Int) -> Offer? {
  var tried = copy circle
  tried.put(card, place)
  beats = forecast(tried, is_card_placed: true)
  Offer { place, beat: try departure(beats, place), gain: points_in_reach(beats) - points_without }
}
