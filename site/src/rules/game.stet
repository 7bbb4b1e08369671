// A whole game: the circle, the stock and the score.
import ./cards { Card, Deal, stock_card }
import ./circle { Circle, full_means_no_gaps, gap_count }
import ./forecast { Beat, carried, forecast, offers, stepped }
import ./opening { opening }
import ./run { Place, Run, points_for, worth }

pub type Game {
  pub readonly deal: Deal,
  pub readonly circle: Circle,
  pub readonly moves: List<Place> = [],
  pub readonly score: Int = 0,
  // What happened on the latest beat.
  pub readonly last_runs: List<Run> = [],
  pub readonly has_just_widened: Bool = false,
}

pub fn Game.new(deal: Deal) -> Game {
  claim result.deal == deal and result.moves.is_empty() and result.score == 0

  Game { deal, circle: opening(deal) }
}

// The card in hand is 0 ahead.
pub fn Game.card(self, ahead: Size = 0) -> Card { stock_card(@deal, @moves.size + ahead) }

pub fn Game.is_over(self) -> Bool {
  claim result == every place: Place { not @circle.is_gap(place) }

  @circle.is_full()
}

// The circle with the card in hand put in a gap, before the rings have turned.
pub fn Game.circle_with_card(self, aim: Place?) -> Circle {
  claim every place: Place {
    result.card_at(place) == if place == aim { some(@card()) } else { @circle.card_at(place) }
  }

  claim result.runs_cleared == @circle.runs_cleared
  claim gap_count(result) == gap_count(@circle) - Int(aim is not none)

  var circle = copy @circle
  if aim is some(place) { circle.put(@card(), place) }
  circle
}

// The coming beats, with the card in hand at `aim` if there is one.
pub fn Game.preview(self, aim: Place?) -> List<Beat> {
  forecast(@circle_with_card(aim), is_card_placed: aim is not none)
}

// The gaps in which the next card could join a run in time, if the card in hand went at `aim`.
// They're given where they are now, so those that this beat will open are left out.
pub fn Game.follow_ups(self, aim: Place) -> List<Place> {
  circle = @circle_with_card(aim)
  offers(stepped(circle), @card(1))
    .filter(offer => offer.beat.is_in_reach)
    .map(offer => carried(offer.place, -1))
    .filter(place => circle.is_gap(place))
}

// Places the card in hand and plays one beat. Returns false if there's no gap there.
pub fn Game.play(edit self, place: Place) -> Bool {
  claim result == (old @circle).is_gap(place)
  claim result or identical(self, old self)
  claim if result { @circle == stepped((old self).circle_with_card(place)) }
  claim if result { @score == old @score + worth(@last_runs) }
  claim if result {
    @has_just_widened == (@circle.rings.size > (old @circle).rings.size)
  }

  // The move is recorded after the earlier ones, in the same deal. A save holds only these two.
  claim if result { @moves == old @moves + [place] and @deal == old @deal }

  // The cards come in the order that the hand showed.
  claim if result {
    every ahead: u8 { @card(ahead) == (old self).card(Int(ahead) + 1) }
  }

  // The runs that leave, and the points that they score, are those that the preview showed.
  claim if result {
    if (old self).preview(place) returns shown {
      @last_runs == shown[0].runs and @score == old @score + shown[0].points()
    }
  }

  // It leaves as many gaps as the preview counted, and so ends the game just if that said none.
  claim if result {
    if (old self).preview(place) returns shown {
      gap_count(@circle) == shown[0].gaps_left and @is_over() == (shown[0].gaps_left == 0)
    }
  }

  if not @circle.is_gap(place) { return false }
  var circle = @circle_with_card(place)
  @last_runs = circle.step()
  @has_just_widened = circle.rings.size > @circle.rings.size
  @circle = circle
  @score += points_for(@last_runs)
  @moves.push(place)
  proof full_means_no_gaps(@circle)
  true
}

fn played(game: Game, place: Place) -> Game {
  var next = copy game
  _ = next.play(place)
  next
}

// The game after a call of `play` for each of the moves.
pub spec fn played_out(game: Game, moves: [Place]) -> Game {
  last = moves.last() else return game
  played(played_out(game, moves[..moves.size - 1]), last)
}

pub spec fn are_legal(game: Game, moves: [Place]) -> Bool {
  every i, place in moves { played_out(game, moves[..i]).circle.is_gap(place) }
}

// Plays the moves in order, as far as they're legal.
pub fn Game.after(self, moves: [Place]) -> Game {
  spec count = result.moves.size - @moves.size
  claim 0 <= count <= moves.size and result.moves == @moves + moves[..count]
  claim result == played_out(self, moves[..count]) and result.deal == @deal
  claim count == moves.size or not result.circle.is_gap(moves[count])

  var game = copy self
  for done, place in moves {
    invariant game == played_out(self, moves[..done])
    invariant game.moves == @moves + moves[..done] and game.deal == @deal

    if not game.play(place) { break }
  }

  game
}
