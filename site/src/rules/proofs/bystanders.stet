// A preview can't know where later cards will go. These proofs show that it doesn't have to: a card
// that joins no run is a bystander, and changes nothing about which other cards leave.
import ../cards { Card }
import ../circle { Circle, gap_count }
import ../forecast { carried, left_alone, stepped }
import ../ring { Spoke, most_rings, spokes }
import ../run { Place, Run, is_in_a_run, is_listed_before, lies_on, line_on, runs_on }
import ../spoke { Span, is_run, runs_to_clear }

spec fn card_on(line: [Card?], ring: Int) -> Card? {
  if 0 <= ring < line.size { line[ring] } else { none }
}

// On this ring the lines agree, or else a gap in `shown` was filled by a card that doesn't leave.
spec fn is_same_or_bystander(actual: [Card?], shown: [Card?], ring: Int) -> Bool {
  stays = every span in runs_to_clear(actual) { not span.has(ring) }
  card_on(actual, ring) == card_on(shown, ring) or (card_on(shown, ring) is none and stays)
}

spec fn differs_by_bystanders(actual: [Card?], shown: [Card?]) -> Bool {
  every ring in 0..most_rings { is_same_or_bystander(actual, shown, ring) }
}

// A span wins over another just when it has a lower standing.
spec fn standing(span: Span) -> Int { (most_rings - span.length()) * most_rings + span.from }

proof fn cleared_unless_beaten(line: [Card?], span: Span) {
  claim runs_to_clear(line).has(span)
    == (is_run(line, span) and every other: Span {
      not (runs_to_clear(line).has(other)
        and other.overlaps(span)
        and standing(other) < standing(span))
    })
}

proof fn runs_carry_over(actual: [Card?], shown: [Card?], span: Span) {
  require differs_by_bystanders(actual, shown)
  claim if is_run(shown, span) { is_run(actual, span) }
  claim if runs_to_clear(actual).has(span) { is_run(shown, span) }
}

// By induction from the strongest span down, since only stronger ones decide whether one is
// cleared.
proof fn same_spans_up_to(actual: [Card?], shown: [Card?], limit: Int) {
  require differs_by_bystanders(actual, shown)
  claim every span: Span {
    if standing(span) < limit {
      runs_to_clear(actual).has(span) == runs_to_clear(shown).has(span)
    }
  }

  if limit <= 0 { return }
  same_spans_up_to(actual, shown, limit - 1)
  prove every span: Span {
    if standing(span) < limit {
      runs_to_clear(actual).has(span) == runs_to_clear(shown).has(span)
    }
  } by {
    // A bystander breaks no run, and is in none that's cleared.
    runs_carry_over(actual, shown, span)

    // Only stronger spans decide whether this one is cleared.
    cleared_unless_beaten(actual, span)

    // The same rule decides on the other line, where those spans have fared alike.
    cleared_unless_beaten(shown, span)
  }
}

spec fn holds_card_of(actual: Circle, shown: Circle, place: Place) -> Bool {
  shown.card_at(place) is none or actual.card_at(place) == shown.card_at(place)
}

spec fn holds_all_of(actual: Circle, shown: Circle) -> Bool {
  every place: Place { holds_card_of(actual, shown, place) }
}

spec fn next_line(circle: Circle, place: Place) -> List<Card?> {
  line_on(circle.turned_rings(), place.spoke)
}

pub spec fn lands_at(circle: Circle, place: Place) -> Card? {
  card_on(next_line(circle, place), place.ring)
}

// Whether the card that lands at this place on the next beat will leave.
spec fn leaves(circle: Circle, place: Place) -> Bool {
  any span in runs_to_clear(next_line(circle, place)) { span.has(place.ring) }
}

spec fn no_later_card_leaves(actual: Circle, shown: Circle) -> Bool {
  every place: Place {
    if leaves(actual, place) { lands_at(shown, place) is not none }
  }
}

pub proof fn lands_or_leaves(circle: Circle, place: Place) {
  claim leaves(circle, place) == is_in_a_run(place, runs_on(circle.turned_rings()))
  claim stepped(circle).card_at(place)
    == if leaves(circle, place) { none } else { lands_at(circle, place) }
}

proof fn one_place(actual: Circle, shown: Circle, place: Place) {
  require holds_all_of(actual, shown) and no_later_card_leaves(actual, shown)
  claim is_same_or_bystander(next_line(actual, place), next_line(shown, place), place.ring)

  prove holds_card_of(actual, shown, carried(place, -1))
}

pub spec fn next_runs(circle: Circle) -> List<Run> { runs_on(circle.turned_rings()) }

proof fn same_spans(actual: Circle, shown: Circle, spoke: Spoke) {
  require holds_all_of(actual, shown) and no_later_card_leaves(actual, shown)

  spec actual_line = line_on(actual.turned_rings(), spoke)
  spec shown_line = line_on(shown.turned_rings(), spoke)
  claim differs_by_bystanders(actual_line, shown_line)
  claim every span: Span {
    runs_to_clear(actual_line).has(span) == runs_to_clear(shown_line).has(span)
  }

  prove every ring in 0..most_rings { is_same_or_bystander(actual_line, shown_line, ring) } by {
    one_place(actual, shown, Place { ring, spoke })
  }

  same_spans_up_to(actual_line, shown_line, most_rings * most_rings)
}

// A run is listed if its span is cleared and it has the cards that lie there.
proof fn is_listed(circle: Circle, run: Run) {
  require stepped(circle) returns _
  require runs_to_clear(line_on(circle.turned_rings(), run.spoke)).has(run.span)
  require lies_on(run, circle.turned_rings())
  claim next_runs(circle).has(run)
}

proof fn same_run(actual: Circle, shown: Circle, run: Run) {
  require stepped(actual) returns _ and stepped(shown) returns _
  require holds_all_of(actual, shown) and no_later_card_leaves(actual, shown)
  claim next_runs(actual).has(run) == next_runs(shown).has(run)

  same_spans(actual, shown, run.spoke)
  if next_runs(actual).has(run) { is_listed(shown, run) }
  if next_runs(shown).has(run) { is_listed(actual, run) }
}

// Bystanders change nothing in the list of runs: not their places, their cards or their order.
proof fn same_runs(actual: Circle, shown: Circle) {
  require stepped(actual) returns _ and stepped(shown) returns _
  require holds_all_of(actual, shown) and no_later_card_leaves(actual, shown)
  claim next_runs(actual) == next_runs(shown)

  prove every run in next_runs(actual) { next_runs(shown).has(run) } by {
    same_run(actual, shown, run)
  }

  prove every run in next_runs(shown) { next_runs(actual).has(run) }

  same_members_sorted(next_runs(actual), next_runs(shown), is_listed_before)
}

spec fn agrees_at(actual: Circle, shown: Circle, later: [Place], place: Place) -> Bool {
  shown.card_at(place) == if later.has(place) { none } else { actual.card_at(place) }
}

// `actual` is `shown`, but for cards in some of its gaps. `later` lists those places.
pub spec fn has_later_cards(actual: Circle, shown: Circle, later: [Place]) -> Bool {
  actual.runs_cleared == shown.runs_cleared
    and every place: Place { agrees_at(actual, shown, later, place) }
}

pub proof fn lands_from(circle: Circle, place: Place) {
  require stepped(circle) returns _
  claim lands_at(circle, place) == circle.card_at(carried(place, -1))
}

proof fn landed_from(later: [Place], landed: [Place], place: Place) {
  require landed.size == later.size
    and every i in 0..later.size { landed[i] == carried(later[i], 1) }
  claim landed.has(place) == later.has(carried(place, -1))
}

// If none of the later cards leaves, a beat does the same to both circles.
pub proof fn bystanders_ride_along(actual: Circle, shown: Circle, later: [Place], landed: [Place]) {
  require stepped(actual) returns _ and stepped(shown) returns _
  require has_later_cards(actual, shown, later)
  require landed.size == later.size
    and every i in 0..later.size { landed[i] == carried(later[i], 1) }
  require every place in landed { not is_in_a_run(place, next_runs(actual)) }
  claim next_runs(actual) == next_runs(shown)
  claim has_later_cards(stepped(actual), stepped(shown), landed)
  claim gap_count(stepped(actual)) - gap_count(actual)
    == gap_count(stepped(shown)) - gap_count(shown)

  prove every place: Place {
    if leaves(actual, place) { lands_at(shown, place) is not none }
  } by {
    lands_or_leaves(actual, place)
    lands_from(actual, place)
    landed_from(later, landed, place)
  }

  same_runs(actual, shown)
  prove every place: Place { agrees_at(stepped(actual), stepped(shown), landed, place) } by {
    landed_from(later, landed, place)
  }
}
