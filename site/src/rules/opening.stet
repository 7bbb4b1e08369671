// The cards that are on the rings when a game begins.
import random
import ./cards { Deal, shuffled_pack, stock_card }
import ./circle { Circle, first_rings }
import ./forecast { forecast, offers }

const cards_per_ring = 2
const latest_first_run = 3

// Lays cards out until the first run is the player's to make, with their very first card.
pub fn opening(deal: Deal) -> Circle {
  var rng = random.new(-deal)
  loop {
    circle = scattered(edit rng)
    is_quiet = forecast(circle).all(beat => beat.runs.is_empty())
    first_offers = offers(circle, stock_card(deal, 0))
    if is_quiet and first_offers.any(offer => offer.beat.number <= latest_first_run) {
      return circle
    }
  }
}

fn scattered(edit rng: random.Rng) -> Circle {
  pack = shuffled_pack(edit rng)
  var circle = Circle()
  for ring in 0..first_rings {
    gaps = circle.gaps().filter(place => place.ring == ring)
    for i, place in rng.sample(gaps, cards_per_ring) {
      circle.put(pack[ring * cards_per_ring + i], place)
    }
  }

  circle
}
