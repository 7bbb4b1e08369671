part of circle

proof fn gaps_ring_by_ring(circle: Circle, places: [Place], count: Int) {
  require 0 <= count <= circle.rings.size
  require places.size == count * spokes and is_in_order(places)
  claim places.count(place => circle.is_gap(place)) == circle.rings[..count].sum(gaps_on)

  if count == 0 { return }
  spec inner = places[..places.size - spokes]
  gaps_ring_by_ring(circle, inner, count - 1)
}

proof fn gaps_after_leaving(before: [Ring], after: [Ring], runs: [Run], count: Int) {
  require 0 <= count <= before.size and before.size == after.size
  require every ring in 0..count {
    gaps_on(after[ring]) == gaps_on(before[ring]) + freed_on(ring, runs)
  }

  claim after[..count].sum(gaps_on) == before[..count].sum(gaps_on) + places_freed(runs, count)

  if count > 0 { gaps_after_leaving(before, after, runs, count - 1) }
}

pub proof fn full_means_no_gaps(circle: Circle) {
  claim gap_count(circle) >= 0 and circle.is_full() == (gap_count(circle) == 0)

  spec gaps = circle.gaps()
  prove if gaps.size > 0 { circle.is_gap(gaps[0]) }
}
