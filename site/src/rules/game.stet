// A whole game: the circle, the stock and the score.
import ./cards { Card, Deal, stock_card }
import ./circle { Circle, cards_on, full_means_no_gaps, gap_count }
import ./dawn { Mode, Result, closing_beats, stock_size }
import ./forecast { Beat, Offer, carried, forecast, offers, stepped }
import ./opening { opening }
import ./run { Place, Run, cards_in, points_for, runs_on, worth }

pub type Game {
  pub readonly deal: Deal,
  pub readonly mode: Mode,
  pub readonly circle: Circle,
  pub readonly moves: List<Place> = [],
  pub readonly closing_beats_danced: Int = 0,
  pub readonly score: Int = 0,
  // How many cards have left in runs.
  pub readonly cards_cleared: Int = 0,
  // What happened on the latest beat.
  pub readonly last_runs: List<Run> = [],
  pub readonly has_just_widened: Bool = false,
}
  // The opening's six cards, and each that's been placed, are on the rings or have left in a run.
  claim 6 + @moves.size == cards_on(@circle) + @cards_cleared
  claim @mode == :endless or @moves.size <= 84
  // Closing beats come only after Until dawn's last card, and never on a full circle.
  claim 0 <= @closing_beats_danced <= 6
  claim if @closing_beats_danced > 0 {
    @mode == :until_dawn and @moves.size == 84 and gap_count(@circle) > 0
  }

pub fn Game.new(deal: Deal, mode: Mode = :endless) -> Game {
  claim result.deal == deal and result.moves.is_empty() and result.score == 0
  claim result.mode == mode

  Game { deal, mode, circle: opening(deal) }
}

// How many beats have been danced.
pub fn Game.beats(self) -> Int { @moves.size + @closing_beats_danced }

// This counts the card in hand. It's none if the stock never runs out.
pub fn Game.cards_to_place(self) -> Int? {
  claim match result {
    some(count) =>
      @mode == :until_dawn and count >= 0 and count + cards_on(@circle) + @cards_cleared == 90
    none => @mode == :endless
  }

  if @mode == :endless { none } else { stock_size - @moves.size }
}

// How many beats are left, if the gaps last. It's none if the game is Endless.
pub fn Game.to_dawn(self) -> Int? {
  (try @cards_to_place()) + closing_beats - @closing_beats_danced
}

// The card in hand is 0 ahead.
pub fn Game.card(self, ahead: Size = 0) -> Card? {
  claim (result is none) == (@mode == :until_dawn and @moves.size + ahead >= 84)

  if @cards_to_place() is some(count) and ahead >= count { return none }
  stock_card(@deal, @moves.size + ahead)
}

pub fn Game.is_over(self) -> Bool {
  claim result == (@closing_beats_danced == 6 or every place: Place { not @circle.is_gap(place) })

  @closing_beats_danced == closing_beats or @circle.is_full()
}

// Whether the next beat is a closing one.
pub fn Game.is_closing(self) -> Bool { @cards_to_place() == 0 and not @is_over() }

pub fn Game.awaits_card(self) -> Bool { @cards_to_place() != 0 and not @is_over() }

pub fn Game.accepts(self, place: Place) -> Bool {
  claim result == (@circle.is_gap(place) and (@mode == :endless or @moves.size < 84))

  @cards_to_place() != 0 and @circle.is_gap(place)
}

// This is none until the last closing beat has been danced.
pub fn Game.result_at_dawn(self) -> Result? {
  claim match result {
    some(reached) => @closing_beats_danced == 6
      and reached.cards_left == cards_on(@circle)
      and reached.score == @score
    none => @closing_beats_danced < 6
  }

  if @closing_beats_danced < closing_beats { return none }
  Result { cards_left: @circle.card_count(), score: @score }
}

// The circle with the card in hand put in a gap, before the rings have turned.
pub fn Game.circle_with_card(self, aim: Place?) -> Circle {
  claim every place: Place {
    result.card_at(place) == if place == aim { @card() } else { @circle.card_at(place) }
  }

  claim result.runs_cleared == @circle.runs_cleared
  claim gap_count(result) == gap_count(@circle) - Int(aim is not none)

  var circle = copy @circle
  if aim is some(place) {
    circle.put(@card() else panic("no card is left to try"), place)
  }

  circle
}

// The coming beats, with the card in hand at `aim` if there is one.
pub fn Game.preview(self, aim: Place?) -> List<Beat> {
  forecast(@circle_with_card(aim), is_card_placed: aim is not none, to_dawn: @to_dawn())
}

// The gaps in which the card in hand would join a run.
pub fn Game.glows(self) -> List<Offer> {
  card = @card() else return []
  offers(@circle, card, to_dawn: @to_dawn())
}

// The gaps in which the next card could join a run in time, if the card in hand went at `aim`.
// They're given where they are now, so those that this beat will open are left out.
pub fn Game.follow_ups(self, aim: Place) -> List<Place> {
  next_card = @card(1) else return []
  circle = @circle_with_card(aim)
  offers(stepped(circle), next_card, to_dawn: @to_dawn().map(beats => beats - 1))
    .filter(offer => offer.beat.is_in_reach)
    .map(offer => carried(offer.place, -1))
    .filter(place => circle.is_gap(place))
}

// Places the card in hand and plays one beat. Returns false if there's no card, or no gap there.
pub fn Game.play(edit self, place: Place) -> Bool {
  claim result == (old self).accepts(place)
  claim result or identical(self, old self)
  claim if result { @circle == stepped((old self).circle_with_card(place)) }
  claim if result { @score == old @score + worth(@last_runs) }
  claim if result {
    @has_just_widened == (@circle.rings.size > (old @circle).rings.size)
  }

  // The move is recorded after the earlier ones, in the same game. A save needs only these three.
  claim if result {
    @moves == old @moves + [place] and @deal == old @deal and @mode == old @mode
  }

  // The cards come in the order that the hand showed.
  claim if result {
    every ahead: u8 { @card(ahead) == (old self).card(Int(ahead) + 1) }
  }

  // The runs that leave, and the points that they score, are those that the preview showed.
  claim if result {
    if (old self).preview(place) returns shown {
      @last_runs == shown[0].runs and @score == old @score + shown[0].points()
    }
  }

  // It leaves as many gaps as the preview counted, and so ends the game just if that said none.
  claim if result {
    if (old self).preview(place) returns shown {
      gap_count(@circle) == shown[0].gaps_left and @is_over() == (shown[0].gaps_left == 0)
    }
  }

  if not @accepts(place) { return false }
  @play_beat(place)
  proof full_means_no_gaps(@circle)
  true
}

// Plays one closing beat.
pub fn Game.dance(edit self) {
  proved require @is_closing()

  @play_beat(none)
}

fn Game.play_beat(edit self, move: Place?) {
  proved require if move is some(place) { @accepts(place) } else { @is_closing() }
  spec before = (old self).circle_with_card(move)
  claim @circle == stepped(before) and @last_runs == runs_on(before.turned_rings())
  claim @has_just_widened == (@circle.rings.size > (old @circle).rings.size)
  claim @score == old @score + points_for(@last_runs)
  claim @cards_cleared == old @cards_cleared + cards_in(@last_runs)
  claim @deal == old @deal and @mode == old @mode
  claim @closing_beats_danced == old @closing_beats_danced + Int(move is none)
  claim if move is some(place) { @moves == old @moves + [place] } else { @moves == old @moves }

  proof full_means_no_gaps(@circle)
  var circle = @circle_with_card(move)
  @last_runs = circle.step()
  @has_just_widened = circle.rings.size > @circle.rings.size
  @circle = circle
  @score += points_for(@last_runs)
  @cards_cleared += @last_runs.sum(run => run.cards.size)
  if move is some(place) { @moves.push(place) } else { @closing_beats_danced += 1 }
}

fn danced(game: Game) -> Game {
  var next = copy game
  if next.is_closing() { next.dance() }
  next
}

pub spec fn danced_out(game: Game, beats: Int) -> Game {
  if beats <= 0 { game } else { danced(danced_out(game, beats - 1)) }
}

// The game after this many closing beats, or as many of them as are due.
pub fn Game.after_closing(self, beats: Size = closing_beats) -> Game {
  claim result == danced_out(self, beats)
  claim if @is_closing() {
    result.closing_beats_danced == min(@closing_beats_danced + beats, 6)
  } else {
    result == self
  }

  // Closing beats aren't moves, so they're neither saved nor undone by themselves.
  claim result.moves == @moves and result.deal == @deal and result.mode == @mode

  var game = copy self
  for done in 0..beats {
    invariant game == danced_out(self, done)

    proof full_means_no_gaps(game.circle)
    if game.is_closing() { game.dance() }
  }

  game
}

// The result that the card in hand would lead to at `aim`, if it's the last.
pub fn Game.result_after(self, aim: Place) -> Result? {
  if @cards_to_place() != 1 { return none }
  played(self, aim).after_closing().result_at_dawn()
}

fn played(game: Game, place: Place) -> Game {
  var next = copy game
  _ = next.play(place)
  next
}

// The game after a call of `play` for each of the moves.
pub spec fn played_out(game: Game, moves: [Place]) -> Game {
  last = moves.last() else return game
  played(played_out(game, moves[..moves.size - 1]), last)
}

pub spec fn are_legal(game: Game, moves: [Place]) -> Bool {
  every i, place in moves { played_out(game, moves[..i]).accepts(place) }
}

// Plays the moves in order, as far as they're legal.
pub fn Game.after(self, moves: [Place]) -> Game {
  spec count = result.moves.size - @moves.size
  claim 0 <= count <= moves.size and result.moves == @moves + moves[..count]
  claim result == played_out(self, moves[..count]) and result.deal == @deal
  claim count == moves.size or not result.accepts(moves[count])
  claim result.mode == @mode and are_legal(self, moves[..count])

  var game = copy self
  for done, place in moves {
    // So far, the replay has done just what playing those moves did.
    invariant game == played_out(self, moves[..done])
    invariant game.moves == @moves + moves[..done] and game.deal == @deal

    if not game.play(place) { break }
  }

  game
}
