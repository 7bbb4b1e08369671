// A plain model of the game, in which cards keep their seats and it's the spokes that are worked
// out. It takes only its opening and its cards from the rules, so that it can't share their slips.
import ./cards { Card }
import ./game { Game }
import ./run { Place }

pub data Model {
  seats: Map<(Int, Int), Card> = Map(),
  beat: Int = 0,
  score: Int = 0,
  runs: Int = 0,
}

pub fn Model.seat(self, ring: Int, spoke: Int) -> (Int, Int) {
  (ring, (spoke - [1, -1, 2, -2, 3, -3][ring] * @beat).floor_mod(7))
}

// Removes these cards if they're a run, and returns its points.
fn Model.clear(edit self, spoke: Int, from: Int, length: Int) -> Int? {
  seats = List.filled_by(length, i => @seat(from + i, spoke))
  cards: List<Card> = seats.filter_map(seat => @seats.get(seat))
  digits = cards.map(card => "{card.rank}").join("")
  if cards.size < length or not "1234567 7654321".contains(digits) { return none }
  for seat in seats { _ = @seats.swap_remove(seat) }
  suits = Set.of(cards.map(card => card.suit)).size
  [30, 80, 150, 240][length - 3] * (if suits == 1 { 2 } else { 1 })
}

pub fn Model.play(edit self, card: Card?, place: Place) {
  @seats[@seat(place.ring, place.spoke)] = card else panic("there's no card to place")
  @step()
}

pub fn Model.step(edit self) {
  @beat += 1
  var points = List<Int>()
  for length in [6, 5, 4, 3] {
    for from in 0..=6 - length {
      for spoke in 0..7 {
        if @clear(spoke, from, length) is some(won) { points.push(won) }
      }
    }
  }

  @score += points.sum() * points.size
  @runs += points.size
}

pub fn Model.gaps(self) -> Int {
  7 * (3 + [3, 10, 20].count(needed => @runs >= needed)) - @seats.size
}

pub fn Model.of(dealt: Game) -> Model {
  var model = Model {}
  for place in dealt.circle.places() {
    if dealt.circle.card_at(place) is some(card) { model.seats[(place.ring, place.spoke)] = card }
  }

  model
}

// The points that come before the gaps run out, and when the card at `watched` leaves, if it does.
pub data Prospect { points: Int = 0, leaves_on: Int? = none, is_in_time: Bool = false }

// `stock` is how many of the seven beats have a card to place.
pub fn Model.prospect(self, watched: Place, card: Card?, stock: Int = 7) -> Prospect {
  var ahead = copy self, prospect = Prospect {}, is_alive = true
  seat = @seat(watched.ring, watched.spoke)
  if card is some(placed) { ahead.seats[seat] = placed }
  for beat in 1..=7 {
    was_seated = ahead.seats.has(seat)
    ahead.step()
    if is_alive { prospect.points = ahead.score - @score }
    if was_seated and not ahead.seats.has(seat) {
      prospect = Prospect { ..prospect, leaves_on: beat, is_in_time: is_alive }
    }

    is_alive = is_alive and ahead.gaps() > min(beat, stock) - Int(card is not none)
  }

  prospect
}
