// The sentence under the rings, which says what has happened and what to do next.
import ./rules/circle { first_rings }
import ./rules/dawn { Result, closing_beats }
import ./rules/forecast { Beat, carried, departure }
import ./rules/game { Game }
import ./rules/run { Place, Run, points_for }

part proofs/commentary

pub fn on_last_beat(game: Game) -> Text {
  if game.result_at_dawn() is some(reached) {
    verdict = if reached.comes_out() { "comes out!" } else { "is lost." }
    return "Dawn finds {reached.cards()} on the rings, so the game {verdict}"
  }

  if game.is_over() { return "No gap remains, so the dance is over." }
  if game.last_runs.is_empty() and game.card() is some(card) {
    return "Place the {card.name()} in a gap.{advice(game)}"
  }

  on_cleared_runs(game)
}

pub fn on_closing_beat(game: Game) -> Text {
  beat = match game.closing_beats_danced {
    0 => "The last card is placed."
    else => "Closing beat {game.closing_beats_danced} of {closing_beats}."
  }

  if game.last_runs.is_empty() { beat } else { "{beat} {on_cleared_runs(game)}" }
}

fn on_cleared_runs(game: Game) -> Text {
  widening = if game.has_just_widened { " A wider ring opens!" } else { "" }
  "Cleared {names(game.last_runs)} for {points_for(game.last_runs)} points.{widening}"
}

pub fn on_unread_save(game: Game) -> Text {
  prompt = match game.card() {
    some(card) if not game.is_over() => " Place the {card.name()} in a gap."
    else => ""
  }

  "The saved game couldn't be read, so it was set aside.{prompt}"
}

// A newcomer gets a word of help until their first new ring.
fn advice(game: Game) -> Text {
  if game.moves.is_empty() {
    " Try the glowing one: the rings will turn and line up three ranks in a row."
  } else if game.circle.rings.size == first_rings {
    " To start a run, put it one ring away from the rank above or below."
  } else {
    ""
  }
}

// Only the last card has a `foreseen` result.
pub fn on_aim(aim: Place, beats: [Beat], foreseen: Result?) -> Text {
  claim result.starts_with("This fills the last gap") == (beats[0].gaps_left == 0)
  claim if beats[0].gaps_left != 0 and foreseen is some(reached) {
    result.ends_with("come out.") == (reached.cards_left <= 10)
  }

  if beats[0].gaps_left == 0 { return "This fills the last gap, and ends the game." }
  prospect = "Here it {joining(aim, beats)}."
  reached = foreseen else return prospect
  verdict = if reached.comes_out() { "come out" } else { "be lost" }
  "{prospect} {reached.cards()} would be left, and the game would {verdict}."
}

fn joining(aim: Place, beats: [Beat]) -> Text {
  beat = departure(beats, aim) else return "joins no run yet"

  landed = carried(aim, beat.number)
  run = names(beat.runs.filter(it => it.covers(landed)))
  when = if beat.number == 1 { "on this beat" } else { "in {beat.number} beats" }
  "makes {run} {when}{warning(beat)}"
}

pub fn on_coming_beat(beat: Beat) -> Text {
  runs = if beat.runs.is_empty() { "no run" } else { names(beat.runs) }
  "In {beat.number.with_noun("beat", "beats")}: {runs}{warning(beat)}."
}

fn warning(beat: Beat) -> Text {
  if beat.is_in_reach { "" } else { ", but the gaps may run out first" }
}

fn names(runs: [Run]) -> Text {
  runs
    .map(run => if run.is_one_suit() { "a one-suit {run.name()}" } else { run.name() })
    .join(" and ")
}
