// The cards that are on the rings when a game begins.
import random
import ./cards { Deal, shuffled_pack, stock_card }
import ./circle { Circle, cards_on, first_rings }
import ./forecast { forecast, offers }
import ./run { Place }

const cards_per_ring = 2
const latest_first_run = 3

// Lays cards out until the first run is the player's to make, with their very first card.
pub fn opening(deal: Deal) -> Circle {
  claim cards_on(result) == 6

  var rng = random.new(-deal)
  loop {
    circle = scattered(edit rng)
    is_quiet = forecast(circle).all(beat => beat.runs.is_empty())
    first_offers = offers(circle, stock_card(deal, 0))
    if is_quiet and first_offers.any(offer => offer.beat.number <= latest_first_run) {
      return circle
    }
  }
}

fn scattered(edit rng: random.Rng) -> Circle {
  claim cards_on(result) == 6

  pack = shuffled_pack(edit rng)
  var circle = Circle()
  for ring in 0..first_rings {
    invariant cards_on(circle) == ring * cards_per_ring
    invariant every place: Place {
      if ring <= place.ring < first_rings { circle.is_gap(place) }
    }

    gaps = circle.gaps().filter(place => place.ring == ring)

    // The ring is still empty, so there are two gaps to choose.
    prove gaps.has(Place { ring, spoke: 0 }) and gaps.has(Place { ring, spoke: 1 })
    for i, place in rng.sample(gaps, cards_per_ring) {
      invariant cards_on(circle) == ring * cards_per_ring + i

      circle.put(pack[ring * cards_per_ring + i], place)
    }
  }

  circle
}
