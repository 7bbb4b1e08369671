part of circle

proof fn gaps_ring_by_ring(circle: Circle, places: [Place], count: Int) {
  require 0 <= count <= circle.rings.size
  require places.size == count * spokes and is_in_order(places)
  claim places.count(place => circle.is_gap(place)) == circle.rings[..count].sum(gaps_on)

  if count == 0 { return }
  spec inner = places[..places.size - spokes]
  gaps_ring_by_ring(circle, inner, count - 1)
}

spec fn places_freed(runs: [Run], ring_count: Int) -> Int {
  range_list(0, ring_count).sum(ring => freed_on(ring, runs))
}

proof fn gaps_after_leaving(before: [Ring], after: [Ring], runs: [Run], count: Int) {
  require 0 <= count <= before.size and before.size == after.size
  require every ring in 0..count {
    gaps_on(after[ring]) == gaps_on(before[ring]) + freed_on(ring, runs)
  }

  claim after[..count].sum(gaps_on) == before[..count].sum(gaps_on) + places_freed(runs, count)

  if count > 0 { gaps_after_leaving(before, after, runs, count - 1) }
}

pub proof fn full_means_no_gaps(circle: Circle) {
  claim gap_count(circle) >= 0 and circle.is_full() == (gap_count(circle) == 0)

  spec gaps = circle.gaps()
  prove if gaps.size > 0 { circle.is_gap(gaps[0]) }
}

proof fn one_more_run_on(runs: [Run], others: [Run], last: Run, ring: Int) {
  require runs == others + [last] and every other in others { are_apart(other, last) }
  claim freed_on(ring, runs) == freed_on(ring, others) + Int(last.span.has(ring))

  prove every spoke in 0..spokes {
    Int(is_freed(ring, spoke, runs))
      == Int(is_freed(ring, spoke, others)) + Int(last.spoke == spoke and last.span.has(ring))
  }
}

proof fn one_more_run(runs: [Run], others: [Run], last: Run, count: Size) {
  require runs == others + [last] and every other in others { are_apart(other, last) }
  claim places_freed(runs, count)
    == places_freed(others, count) + min(count, last.span.to) - min(count, last.span.from)

  if count == 0 { return }
  one_more_run(runs, others, last, count - 1)
  one_more_run_on(runs, others, last, count - 1)
}

proof fn each_card_frees_a_place(runs: [Run], ring_count: Int) {
  require first_rings <= ring_count <= most_rings
  require every run in runs {
    run.span.to <= ring_count and run.cards.size == run.span.length()
  }

  require every later in 0..runs.size {
    every earlier in 0..later { are_apart(runs[earlier], runs[later]) }
  }

  claim places_freed(runs, ring_count) == cards_in(runs)

  last = runs.last() else return
  spec others = runs[..runs.size - 1]
  each_card_frees_a_place(others, ring_count)
  one_more_run(runs, others, last, ring_count)
}
