// Each deal's best result in Until dawn.
import ./cards { Deal }
import ./dawn { Result }
import ./ring { most_rings, spokes }

pub type Records = Map<Deal, Result>

// Whether a result from a save or a backup is in range.
pub fn is_possible(record: Result) -> Bool {
  0 <= record.cards_left < most_rings * spokes and record.score >= 0
}

pub spec fn is_no_worse(a: Result, b: Result) -> Bool {
  a.cards_left < b.cards_left or (a.cards_left == b.cards_left and a.score >= b.score)
}

pub spec fn none_is_worse(after: Records, before: Records) -> Bool {
  every deal, record in before { after.get(deal) is some(kept) and is_no_worse(kept, record) }
}

// Returns whether the result is a new record.
pub fn enter(edit records: Records, deal: Deal, reached: Result) -> Bool {
  claim result == not ((old records).get(deal) is some(record) and is_no_worse(record, reached))
  claim every other: Deal {
    records.get(other)
      == if result and other == deal { some(reached) } else { (old records).get(other) }
  }

  claim none_is_worse(records, old records)

  if records.get(deal) is some(record) and rank(record) <= rank(reached) { return false }
  records[deal] = reached
  true
}

// Each deal's better record.
pub fn better_of(ours: Records, theirs: Records) -> Records {
  claim none_is_worse(result, ours) and none_is_worse(result, theirs)
  claim every deal, record in result { ours.get(deal) == record or theirs.get(deal) == record }

  var records = copy ours
  for deal, record in theirs { _ = enter(edit records, deal, record) }
  records
}

// Lower is better.
fn rank(reached: Result) -> (Int, Int) { (reached.cards_left, -reached.score) }

pub fn deals_come_out(records: Records) -> Int { records.count((_, record) => record.comes_out()) }
