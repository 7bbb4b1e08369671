// All the rings together, and what one beat does to them.
import ./cards { Card }
import ./ring { Ring, RingIndex, empty_ring, gaps_on, most_rings, pace, spokes, turned }
import ./run { Place, Run, are_apart, cards_in, is_in_a_run, runs_on }

part proofs/circle

pub const first_rings = 3

// How many runs have to be cleared, in all, before there are this many rings.
pub table runs_needed(ring_count: Int) -> Int {
  4    => 3
  5    => 10
  6    => 20
  else => 0
}

fn rings_earned(runs_cleared: Int) -> Int {
  claim result == first_rings + [3, 10, 20].count(needed => runs_cleared >= needed)

  for ring_count in reverse first_rings + 1..=most_rings {
    if runs_cleared >= runs_needed(ring_count) { return ring_count }
  }

  first_rings
}

pub type Circle { pub readonly rings: List<Ring>, pub readonly runs_cleared: Int }
  claim @rings.size == rings_earned(@runs_cleared)

pub fn Circle.new() -> Circle {
  Circle { rings: List.filled(first_rings, empty_ring), runs_cleared: 0 }
}

// The runs that count toward the next ring, since the last one opened.
pub data Progress { cleared: Int, needed: Int }

// This is none once every ring is open.
pub fn Circle.progress(self) -> Progress? {
  claim match result {
    none => @runs_cleared >= 20
    some(progress) => {
      to_go = progress.needed - progress.cleared
      [3, 10, 20].first_where(needed => needed > @runs_cleared) == @runs_cleared + to_go
    }
  }

  // The rim has 3 lamps, then 7, then 10. With the runs to go, that settles how many are lit.
  claim if result is some(progress) { progress.needed == [3, 7, 10][@rings.size - first_rings] }

  if @rings.size == most_rings { return none }
  start = runs_needed(@rings.size)
  Progress { cleared: @runs_cleared - start, needed: runs_needed(@rings.size + 1) - start }
}

pub fn Circle.card_at(self, place: Place) -> Card? { (try @rings.get(place.ring))[place.spoke] }

pub fn Circle.is_gap(self, place: Place) -> Bool {
  place.ring < @rings.size and @rings[place.ring][place.spoke] is none
}

pub fn Circle.is_full(self) -> Bool {
  claim result == every place: Place { not @is_gap(place) }

  every ring in 0..@rings.size {
    every spoke in 0..spokes { not @is_gap(Place { ring, spoke }) }
  }
}

// Every place, ring by ring from the lamp outward.
pub fn Circle.places(self) -> List<Place> {
  claim result.size == @rings.size * spokes and is_in_order(result)

  List.filled_by(@rings.size * spokes, i => Place { ring: i / spokes, spoke: i % spokes })
}

spec fn is_in_order(places: [Place]) -> Bool {
  every i, place in places { place.ring * spokes + place.spoke == i }
}

pub spec fn gap_count(circle: Circle) -> Int { circle.rings.sum(gaps_on) }

pub fn Circle.gaps(self) -> List<Place> {
  claim every place: Place { result.has(place) == @is_gap(place) }
  claim result.size == gap_count(self)

  places = @places()
  prove every place: Place {
    if @is_gap(place) { places[place.ring * spokes + place.spoke] == place }
  }

  proof gaps_ring_by_ring(self, places, @rings.size)
  places.filter(place => @is_gap(place))
}

pub spec fn cards_on(circle: Circle) -> Int { circle.rings.size * 7 - gap_count(circle) }

pub fn Circle.card_count(self) -> Int {
  claim result == cards_on(self)

  @rings.size * spokes - @gaps().size
}

pub fn Circle.put(edit self, card: Card, place: Place) {
  require @is_gap(place)
  claim @card_at(place) == card and @runs_cleared == old @runs_cleared
  claim gap_count(self) == gap_count(old self) - 1
  claim every other: Place {
    other == place or @card_at(other) == (old self).card_at(other)
  }

  @rings[place.ring][place.spoke] = card
}

// The rings as they stand after their next step, before any run has left them.
pub fn Circle.turned_rings(self) -> List<Ring> {
  claim result.size == @rings.size
  claim every ring in 0..@rings.size { result[ring] == turned(@rings[ring], pace(ring)) }

  List.filled_by(@rings.size, ring => turned(@rings[ring], pace(ring)))
}

spec fn is_freed(ring: Int, spoke: Int, runs: [Run]) -> Bool {
  any run in runs { run.spoke == spoke and run.span.has(ring) }
}

spec fn freed_on(ring: Int, runs: [Run]) -> Int {
  range_list(0, spokes).count(spoke => is_freed(ring, spoke, runs))
}

fn without_runs(cards: Ring, ring: RingIndex, runs: [Run]) -> Ring {
  claim every spoke in 0..spokes {
    result[spoke] == if is_in_a_run(Place { ring, spoke }, runs) { none } else { cards[spoke] }
  }

  claim if every spoke in 0..spokes {
    cards[spoke] is not none or not is_in_a_run(Place { ring, spoke }, runs)
  } {
    gaps_on(result) == gaps_on(cards) + freed_on(ring, runs)
  }

  var left = cards
  for spoke in 0..spokes {
    if is_in_a_run(Place { ring, spoke }, runs) { left[spoke] = none }
  }

  left
}

// One beat: the rings turn, the runs leave, and any ring that's been earned is added.
pub fn Circle.step(edit self) -> List<Run> {
  claim result == runs_on((old self).turned_rings())
  claim @runs_cleared == old @runs_cleared + result.size

  // A card that's in one of those runs leaves. Every other lands where its ring's pace takes it,
  // and no card appears from nowhere.
  claim every landed: Place {
    spec start = Place {
      ring: landed.ring,
      spoke: (landed.spoke - pace(landed.ring) + spokes) % spokes,
    }

    @card_at(landed) == if is_in_a_run(landed, result) { none } else { (old self).card_at(start) }
  }

  // The rings lose as many cards as those runs hold.
  claim cards_on(self) == cards_on(old self) - cards_in(result)

  rings = @turned_rings()
  runs = runs_on(rings)
  @rings = List.filled_by(rings.size, ring => without_runs(rings[ring], ring, runs))
  proof gaps_after_leaving(old @rings, @rings, runs, rings.size)
  proof each_card_frees_a_place(runs, rings.size)
  @runs_cleared += runs.size
  @rings.grow_by(rings_earned(@runs_cleared) - @rings.size, empty_ring)
  runs
}
