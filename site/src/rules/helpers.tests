import ./cards { Card }
import ./ring { Ring, empty_ring }

// Builds rings from rows such as "3f . 5m": the 3 of flames, a gap, the 5 of moons, and then gaps.
pub fn rings_of(rows: [Str]) -> List<Ring> {
  rows.map(row => {
    var ring = empty_ring
    for spoke, word in row.words().list() { ring[spoke] = card_of(word) }
    ring
  })
}

pub fn card_of(word: Str) -> Card? {
  rank = try word[0].to_digit(10)
  Card { rank, suit: if word.ends_with("f") { :flames } else { :moons } }
}
