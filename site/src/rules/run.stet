// A run of cards on a spoke, and what it scores.
import json { Json }
import ./cards { Card }
import ./ring { Ring, RingIndex, Spoke, spokes }
import ./spoke { Span, runs_to_clear, wins_over }

pub data Place { ring: RingIndex, spoke: Spoke }
Place is Json

// The cards are listed from the lamp outward.
pub data Run { spoke: Spoke, span: Span, cards: List<Card> }

pub fn Run.covers(self, place: Place) -> Bool { @spoke == place.spoke and @span.has(place.ring) }

pub fn is_in_a_run(place: Place, runs: [Run]) -> Bool { runs.any(run => run.covers(place)) }

pub fn card_in_a_run(place: Place, runs: [Run]) -> Card? {
  run = try runs.first_where(it => it.covers(place))
  run.cards[place.ring - run.span.from]
}

pub spec fn cards_in(runs: [Run]) -> Int { runs.sum(run => run.cards.size) }

pub fn Run.is_one_suit(self) -> Bool { @cards.all(card => card.suit == @cards[0].suit) }

pub fn Run.name(self) -> Text { @cards.map(card => "{card.rank}").join("-") }

// Runs of three to six cards score 30, 80, 150 and 240.
pub fn points_for_length(length: Int) -> Int { 10 * length * (length - 2) }

fn Run.points(self) -> Int {
  points_for_length(@cards.size) * (if @is_one_suit() { 2 } else { 1 })
}

// Runs that leave on the same beat are multiplied by how many they are.
pub fn points_for(runs: [Run]) -> Int {
  claim if every run in runs { 3 <= run.cards.size <= 6 } { result == worth(runs) }

  runs.sum(run => run.points()) * runs.size
}

// The scoring as README.md gives it, with none of the code above.
pub spec fn worth(runs: [Run]) -> Int { runs.size * runs.sum(run => worth_alone(run.cards)) }

spec fn worth_alone(cards: [Card]) -> Int {
  mixed = match cards.size {
    3 => 30
    4 => 80
    5 => 150
    6 => 240
    else => 0
  }

  if every a in cards {
    every b in cards { a.suit == b.suit }
  } {
    2 * mixed
  } else {
    mixed
  }
}

pub fn line_on(rings: [Ring], spoke: Spoke) -> List<Card?> {
  claim result.size == rings.size
  claim every ring in 0..rings.size { result[ring] == rings[ring][spoke] }

  rings.map(ring => ring[spoke])
}

pub spec fn lies_on(run: Run, rings: [Ring]) -> Bool {
  run.span.from + 3 <= run.span.to <= rings.size
    and run.cards.size == run.span.to - run.span.from
    and every i, card in run.cards { rings[run.span.from + i][run.spoke] == card }
}

pub spec fn are_apart(a: Run, b: Run) -> Bool {
  a.spoke != b.spoke or a.span.to <= b.span.from or b.span.to <= a.span.from
}

pub spec fn is_listed_before(a: Run, b: Run) -> Bool {
  a.spoke < b.spoke or (a.spoke == b.spoke and wins_over(a.span, b.span))
}

// The runs that leave when the rings stand like this.
pub fn runs_on(rings: [Ring]) -> List<Run> {
  claim every run in result { runs_to_clear(line_on(rings, run.spoke)).has(run.span) }
  claim every spoke in 0..spokes {
    every span in runs_to_clear(line_on(rings, spoke)) {
      any run in result { run.spoke == spoke and run.span == span }
    }
  }

  // Each run holds just the cards that lie on its spoke and span, and no card is in two of them.
  claim every run in result { lies_on(run, rings) }
  claim every later in 0..result.size {
    every earlier in 0..later { are_apart(result[earlier], result[later]) }
  }

  // The order is fixed, so the same runs always make the same list.
  claim every later in 0..result.size {
    every earlier in 0..later { is_listed_before(result[earlier], result[later]) }
  }

  var runs = List<Run>()
  for spoke in 0..spokes {
    invariant every run in runs { run.spoke < spoke }

    line = line_on(rings, spoke)
    spans = runs_to_clear(line)
    for done, span in spans {
      invariant every run in runs { run.spoke <= spoke }
      invariant every run in runs {
        run.spoke < spoke or every next in done..spans.size {
          not spans[next].overlaps(run.span) and wins_over(run.span, spans[next])
        }
      }

      runs.push(Run { spoke, span, cards: line[span.from..span.to].filter_map(card => card) })
    }
  }

  runs
}
