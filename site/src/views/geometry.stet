// Where things go on the floor. The lamp is at the origin, and angles run clockwise from the top.
import math { tau }
import ../rules/ring { spokes }
import ../rules/run { Place }

pub const card_radius = 35.0
pub const ring_width = 78.0
const first_radius = 104.0
const margin = 30.0

pub fn ring_radius(ring: Int) -> F64 { first_radius + ring_width * F64(ring) }
pub fn rim_radius(ring_count: Int) -> F64 { ring_radius(ring_count) - ring_width / 2.0 }

// The floor zooms until this just fits.
pub fn floor_radius(ring_count: Int) -> F64 { rim_radius(ring_count) + margin }

// The angle of a number of spokes, which may be a fraction, or more than once around.
pub fn degrees(steps: F64) -> F64 { steps * 360.0 / F64(spokes) }

// A point, as a path or a transform spells it.
pub fn point(radius: F64, steps: F64) -> Text {
  angle = steps * tau / F64(spokes)
  "{(radius * angle.sin()).to_fixed(1)} {(-radius * angle.cos()).to_fixed(1)}"
}

pub fn center_of(place: Place) -> Text { point(ring_radius(place.ring), F64(place.spoke)) }

pub fn move_to(place: Place) -> Text { "translate({center_of(place)})" }

// Goes on around the lamp from a path's last point, which is `from` spokes from the top.
pub fn arc_to(radius: F64, from: F64, to: F64) -> Text {
  large_arc = if degrees(to - from).abs() > 180.0 { 1 } else { 0 }
  sweep = if to > from { 1 } else { 0 }
  "A {radius} {radius} 0 {large_arc} {sweep} {point(radius, to)}"
}

// A place's whole share of its ring, which is far easier to hit with a finger than a card is.
pub fn sector(place: Place) -> Text {
  inner = ring_radius(place.ring) - ring_width / 2.0
  outer = inner + ring_width
  (from, to) = (F64(place.spoke) - 0.5, F64(place.spoke) + 0.5)
  "M {point(outer, from)} {arc_to(outer, from, to)} L {point(inner, to)} {arc_to(inner, to, from)} Z"
}

pub fn is_in_sector(place: Place, x: F64, y: F64) -> Bool {
  radius = (x * x + y * y).sqrt()
  steps = (x.atan2(-y) * F64(spokes) / tau).round().to_int() else return false
  (radius - ring_radius(place.ring)).abs() <= ring_width / 2.0
    and steps.floor_mod(spokes) == place.spoke
}
