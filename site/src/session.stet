// The game that's being played, and what the player can do to it.
import ./rules/game { Game }
import ./rules/run { Place }

// These match the animations in the style sheets.
const time_to_turn = 550ms
const time_to_turn_and_clear = 1500ms

pub var game = Game(1)
var pointed: Place? = none

// How many beats ahead the rings are being shown. It's 0 for the present.
pub var beats_ahead = 0

// The gap in which the player is trying the card in hand.
pub live aim: Place? = match @pointed {
  some(place) if @game.circle.is_gap(place) and not play.running => place
  else => none
}

pub fn point_at(place: Place?) { @pointed = place }

// Asking for the beat that's already shown goes back to the present.
pub fn look_ahead(beats: Int) {
  play.stop()
  @beats_ahead = if beats == @beats_ahead { 0 } else { beats }
}

pub fn look_at_present() { @beats_ahead = 0 }

// A press is ignored while the rings move, so that a double click doesn't place two cards.
pub action play(place: Place) {
  skip if running

  @pointed = none
  if not @game.play(place) { return }
  await sleep(if @game.last_runs.is_empty() { time_to_turn } else { time_to_turn_and_clear })
}
