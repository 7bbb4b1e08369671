// Which cards leave a spoke. A line is what a spoke holds on each ring, from the lamp outward.
import ./cards { Card }
import ./ring { most_rings }

pub const shortest_run = 3

// A stretch of neighboring rings. It includes `from`, but not `to`.
pub data Span { from: Int, to: Int } where 0 <= from < to <= most_rings

pub fn Span.length(self) -> Int { @to - @from }
pub fn Span.has(self, ring: Int) -> Bool { @from <= ring < @to }

pub fn Span.overlaps(self, other: Span) -> Bool {
  claim result == any ring in 0..most_rings { @has(ring) and other.has(ring) }

  @from < other.to and other.from < @to
}

// Whether this ring and the next both have a card, and the outer one is `rise` ranks higher.
fn rises_by(line: [Card?], ring: Int, rise: Int) -> Bool {
  require 0 <= ring < line.size - 1

  inner = line[ring] else return false
  outer = line[ring + 1] else return false
  outer.rank - inner.rank == rise
}

// A run is three or more cards whose ranks count up by one, or count down by one.
pub fn is_run(line: [Card?], span: Span) -> Bool {
  if span.length() < shortest_run or span.to > line.size { return false }
  counts_up = every ring in span.from..span.to - 1 { rises_by(line, ring, 1) }
  counts_down = every ring in span.from..span.to - 1 { rises_by(line, ring, -1) }
  counts_up or counts_down
}

spec fn counts_by(line: [Card?], span: Span, step: Int) -> Bool {
  first = line[span.from] else return false
  every ring in span.from..span.to {
    line[ring] is some(card) and card.rank == first.rank + step * (ring - span.from)
  }
}

// The claims below lean on `is_run`, so this says what it means without using its code.
pub proof fn a_run_is_in_rank_order(line: [Card?], span: Span) {
  claim is_run(line, span)
    == (span.to <= line.size
      and span.to - span.from >= 3
      and (counts_by(line, span, 1) or counts_by(line, span, -1)))
}

// The longer run wins a shared card. Of two that are as long, the one nearer the lamp wins.
pub spec fn wins_over(a: Span, b: Span) -> Bool {
  a.length() > b.length() or (a.length() == b.length() and a.from < b.from)
}

spec fn is_settled(span: Span, cleared: [Span]) -> Bool {
  any other in cleared {
    other == span or (other.overlaps(span) and wins_over(other, span))
  }
}

spec fn is_tried_before(span: Span, length: Int, from: Int) -> Bool {
  span.length() > length or (span.length() == length and span.from < from)
}

pub fn runs_to_clear(line: [Card?]) -> List<Span> {
  // Only runs are cleared, and no card is cleared twice.
  claim every span in result { is_run(line, span) }
  claim every i in 0..result.size {
    every j in 0..i { not result[i].overlaps(result[j]) }
  }

  // They're listed from the strongest down.
  claim every i in 0..result.size {
    every j in 0..i { wins_over(result[j], result[i]) }
  }

  // A run stays only if it shares a card with one that wins over it, and that one is cleared.
  claim every span: Span {
    if is_run(line, span) { is_settled(span, result) }
  }

  var cleared = List<Span>()
  for length in reverse shortest_run..=most_rings {
    for from in 0..=most_rings - length {
      invariant every other in cleared { is_tried_before(other, length, from) }
      invariant every span: Span {
        if is_tried_before(span, length, from) and is_run(line, span) { is_settled(span, cleared) }
      }

      span = Span { from, to: from + length }
      if is_run(line, span) and not cleared.any(other => other.overlaps(span)) {
        cleared.push(span)
      }
    }
  }

  cleared
}
