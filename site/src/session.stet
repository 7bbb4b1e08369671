// The game that's being played, and what the player can do to it.
import ./aiming
import ./backups { write_backup }
import ./pacing
import ./rules/cards { Deal }
import ./rules/dawn { Mode }
import ./rules/game { Game }
import ./rules/run { Place }
import ./save_slots { save_slots }
import ./saves { Backup }

live slots = save_slots(on.outside_change: come_to_rest())
live deal = @slots.saved.deal
live mode = @slots.saved.mode
live first_position = Game(@deal, mode: @mode)
live after_last_move = @first_position.after(@slots.saved.moves)

pub live game = @after_last_move.after_closing(beats: pacing.closing_beats_shown)
pub live is_closing = pacing.is_dancing and @after_last_move.is_closing()
pub live is_under_way = not @game.moves.is_empty() and @game.awaits_card()
pub live best_score = @slots.saved.best_score
pub live records = @slots.saved.records
pub live is_new_record = @slots.saved.is_new_record
pub live is_save_set_aside = @slots.is_set_aside

// A game is won as its last closing beat begins, and the page says so once that beat is over.
pub live is_won = @game.result_at_dawn()?.comes_out() == true
pub live has_come_out = @is_won and not pacing.is_dancing

// This changes when the game is replaced in this tab, so that views with it as a key start afresh.
pub var redraw_key = 0

// How many beats ahead the rings are being shown. It's 0 for the present.
pub var beats_ahead = 0

// Asking for the beat that's already shown goes back to the present.
pub fn look_ahead(beats: Int) {
  if not @game.awaits_card() { return }
  pacing.stop()
  if beats == 0 or beats == @beats_ahead { look_at_present() } else { @beats_ahead = beats }
}

pub fn look_at_present() {
  @beats_ahead = 0
  aiming.let_go_if_pointer_has_left()
}

// A press is ignored while the rings move, so that a double click doesn't place two cards.
pub fn play(place: Place) {
  if pacing.is_dancing or @beats_ahead > 0 { return }
  aiming.let_go()
  var next = copy @game
  if next.play(place) and save(next) { pacing.dance(is_closing: next.is_closing()) }
}

pub fn skip_closing_beats() {
  come_to_rest()
  pacing.greet_dawn()
}

pub fn undo() {
  if @game.moves.is_empty() { return }
  come_to_rest()
  _ = save(@first_position.after(@game.moves[..@game.moves.size - 1]))
}

pub fn start(new_deal: Deal, new_mode: Mode) {
  come_to_rest()
  @redraw_key += 1
  _ = save(Game(new_deal, mode: new_mode))
}

// This isn't a live value, so that no move has to wait for it.
pub fn backup() -> Text { write_backup(@slots.saved) }

// Returns false if another tab's save came first, and so nothing was restored.
pub fn restore(backed_up: Backup) -> Bool {
  if not @slots.store(@slots.saved.with_backup(backed_up)) { return false }
  come_to_rest()
  @redraw_key += 1
  true
}

fn save(next: Game) -> Bool { @slots.store(@slots.saved.with_game(next)) }

pub fn come_to_rest() {
  pacing.stop()
  @beats_ahead = 0
  aiming.let_go()
}
