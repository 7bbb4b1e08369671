import ./cards { Card }
import ./circle { Circle }
import ./ring { Ring, empty_ring }
import ./run { Place }

// Builds rings from rows such as "3f . 5m": the 3 of flames, a gap, the 5 of moons, and then gaps.
pub fn rings_of(rows: [Str]) -> List<Ring> {
  rows.map(row => {
    var ring = empty_ring
    for spoke, word in row.words().list() { ring[spoke] = card_of(word) }
    ring
  })
}

pub fn card_of(word: Str) -> Card? {
  rank = try word[0].to_digit(10)
  Card { rank, suit: if word.ends_with("f") { :flames } else { :moons } }
}

// A circle of three rings, from rows like those of `rings_of`.
pub fn circle_of(rows: [Str]) -> Circle {
  var circle = Circle()
  for ring, cards in rings_of(rows) {
    for spoke, held in cards {
      if held is some(card) { circle.put(card, Place { ring, spoke }) }
    }
  }

  circle
}
