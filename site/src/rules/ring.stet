// One ring of cards, and how it turns.
import ./cards { Card }

// Seven is prime, so two rings with different paces go through every alignment in seven beats.
pub const spokes = 7
pub const most_rings = 6

// Spokes are counted clockwise from the top, and rings outward from the lamp.
pub type Spoke = Int where 0 <= it < spokes
pub type RingIndex = Int where 0 <= it < most_rings

// What a ring holds on each spoke. A gap is none.
pub type Ring = [Card?; spokes]

pub const empty_ring: Ring = [none; spokes]

// How many spokes a ring steps on each beat. A positive pace is clockwise.
pub table pace(ring: RingIndex) -> Int {
  0 => 1
  1 => -1
  2 => 2
  3 => -2
  4 => 3
  5 => -3
}

pub fn spoke_after(spoke: Spoke, steps: Int) -> Spoke { (spoke + steps).floor_mod(spokes) }

pub spec fn gaps_on(ring: Ring) -> Int { ring.count(card => card is none) }

pub fn turned(ring: Ring, steps: Int) -> Ring {
  require -spokes < steps < spokes
  claim every spoke in 0..spokes { result[(spoke + steps + spokes) % spokes] == ring[spoke] }
  claim gaps_on(result) == gaps_on(ring)

  var moved = empty_ring
  for spoke in 0..spokes { moved[spoke] = ring[spoke_after(spoke, -steps)] }
  moved
}

// Reading clockwise from any card gives the same cards and gaps after a turn as it did before.
pub proof fn turning_keeps_the_order(ring: Ring, index: RingIndex, start: Spoke, along: Spoke) {
  spec landed = (start + pace(index) + spokes) % spokes
  claim turned(ring, pace(index))[(landed + along) % spokes] == ring[(start + along) % spokes]
}

// Every ring moves on each beat, and no two move together.
pub proof fn each_ring_has_its_own_pace(ring: RingIndex, other: RingIndex) {
  claim pace(ring) % spokes != 0
  claim ring == other or (pace(ring) - pace(other)) % spokes != 0
}
