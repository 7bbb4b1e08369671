// How the arrow keys move from gap to gap.
import ./rules/ring { spokes }
import ./rules/run { Place }

pub type Direction = clockwise | counterclockwise | outward | inward

// The nearest gap in that direction. It's none if there isn't another that way.
pub fn next_gap(gaps: [Place], from: Place, direction: Direction) -> Place? {
  same_ring = gaps.filter(gap => gap.ring == from.ring and gap != from)
  match direction {
    :clockwise => same_ring.min_by(gap => steps_clockwise(from, gap))
    :counterclockwise => same_ring.min_by(gap => steps_clockwise(gap, from))
    :outward => nearest(gaps.filter(gap => gap.ring > from.ring), from)
    :inward => nearest(gaps.filter(gap => gap.ring < from.ring), from)
  }
}

pub fn nearest(gaps: [Place], from: Place) -> Place? {
  gaps.min_by(gap => ((gap.ring - from.ring).abs(), steps_apart(from, gap)))
}

fn steps_clockwise(from: Place, to: Place) -> Int { (to.spoke - from.spoke).floor_mod(spokes) }
fn steps_apart(a: Place, b: Place) -> Int { min(steps_clockwise(a, b), steps_clockwise(b, a)) }
