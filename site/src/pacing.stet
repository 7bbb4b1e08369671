// How long the beats that follow a move take, and what's heard on them.
import ./rules/dawn { closing_beats }
import ./session
import ./sound

// These match the animations in the style sheets.
const time_to_turn = 550ms
const time_to_turn_and_clear = 1500ms

// Without a rest between them, the closing beats would look like one long turn.
const time_to_turn_and_rest = 900ms

// The closing beats follow from the last card, so they aren't saved. Only `dance` holds them back.
pub var closing_beats_shown: Size = closing_beats

pub live is_dancing = dance.running

// Shows the beat of the move that's just been saved, and then any closing beats.
pub action dance(is_closing: Bool) {
  skip if running

  if not is_closing { return await show_beat(time_to_turn) }
  for shown in 0..=closing_beats {
    @closing_beats_shown = shown
    await show_beat(time_to_turn_and_rest)
  }

  greet_dawn()
}

pub fn stop() {
  dance.stop()
  @closing_beats_shown = closing_beats
}

pub fn greet_dawn() {
  if session.is_won { sound.play_peal() }
}

fn show_beat(time_without_runs: Duration) {
  runs = session.game.last_runs
  sound.play_beat(runs, time_to_turn)
  await sleep(if runs.is_empty() { time_without_runs } else { time_to_turn_and_clear })
}
