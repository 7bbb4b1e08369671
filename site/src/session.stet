// The game that's being played, and what the player can do to it.
import ./aiming
import ./backups { write_backup }
import ./rules/cards { Deal }
import ./rules/dawn { Mode, closing_beats }
import ./rules/game { Game }
import ./rules/run { Place }
import ./save_slots { save_slots }
import ./saves { Saved }
import ./sound

// These match the animations in the style sheets.
const time_to_turn = 550ms
const time_to_turn_and_clear = 1500ms

// Without a rest between them, the closing beats would look like one long turn.
const time_to_turn_and_rest = 900ms

live slots = save_slots(on.outside_change: come_to_rest())
live saved = @slots.saved
live deal = @saved.deal
live mode = @saved.mode
live first_position = Game(@deal, mode: @mode)
live after_last_move = @first_position.after(@saved.moves)

// The closing beats follow from the last card, so they aren't saved. Only `play` holds them back.
var closing_beats_shown: Size = closing_beats

pub live game = @after_last_move.after_closing(beats: @closing_beats_shown)
pub live is_closing = play.running and @after_last_move.is_closing()
pub live has_come_out = not play.running and @game.result_at_dawn()?.comes_out() == true
pub live is_under_way = not @game.moves.is_empty() and @game.awaits_card()
pub live best_score = @saved.best_score
pub live records = @saved.records
pub live is_new_record = @saved.is_new_record
pub live is_save_set_aside = @slots.is_set_aside

pub var games_started = 0

// How many beats ahead the rings are being shown. It's 0 for the present.
pub var beats_ahead = 0

// Asking for the beat that's already shown goes back to the present.
pub fn look_ahead(beats: Int) {
  if not @game.awaits_card() { return }
  play.stop()
  if beats == 0 or beats == @beats_ahead { look_at_present() } else { @beats_ahead = beats }
}

pub fn look_at_present() {
  @beats_ahead = 0
  aiming.let_go_if_pointer_has_left()
}

// A press is ignored while the rings move, so that a double click doesn't place two cards.
pub action play(place: Place) {
  skip if running

  if @beats_ahead > 0 { return }
  aiming.let_go()
  var next = copy @game
  if not next.play(place) or not save(next) { return }
  if not next.is_closing() { return await show_beat(time_to_turn) }
  for shown in 0..=closing_beats {
    @closing_beats_shown = shown
    await show_beat(time_to_turn_and_rest)
  }

  greet_dawn()
}

pub fn skip_closing_beats() {
  come_to_rest()
  greet_dawn()
}

fn greet_dawn() {
  if @game.result_at_dawn()?.comes_out() == true { sound.play_peal() }
}

fn show_beat(time_without_runs: Duration) {
  sound.play_beat(@game.last_runs, time_to_turn)
  await sleep(if @game.last_runs.is_empty() { time_without_runs } else { time_to_turn_and_clear })
}

pub fn undo() {
  if @game.moves.is_empty() { return }
  come_to_rest()
  _ = save(@first_position.after(@game.moves[..@game.moves.size - 1]))
}

pub fn start(new_deal: Deal, new_mode: Mode) {
  come_to_rest()
  @games_started += 1
  _ = save(Game(new_deal, mode: new_mode))
}

// This isn't a live value, so that no move has to wait for it.
pub fn backup() -> Text { write_backup(@saved) }

// Returns false if another tab's save came first, and so nothing was restored.
pub fn restore(backed_up: Saved) -> Bool {
  if not @slots.store(@saved.with_backup(backed_up)) { return false }
  come_to_rest()
  @games_started += 1
  true
}

fn save(next: Game) -> Bool { @slots.store(@saved.with_game(next)) }

pub fn come_to_rest() {
  play.stop()
  @closing_beats_shown = closing_beats
  @beats_ahead = 0
  aiming.let_go()
}
