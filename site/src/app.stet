import widgets/tooltips
import ./aiming
import ./commentary
import ./copying { BrowserCopier, Copier }
import ./keys
import ./outlook
import ./pacing
import ./session
import ./views/backup { Backup }
import ./views/beats { Beats }
import ./views/ending { Ending }
import ./views/floor { Floor }
import ./views/hand { Hand }
import ./views/help { Help }
import ./views/new_game { NewGame }
import ./views/stock { Stock }
import ./views/tally { Tally }
import ./views/tools { Tools }

with Copier = BrowserCopier {}

var is_choosing_deal = false
var is_backing_up = false
var is_reading_help = false

live sentence = match (outlook.viewed_beat, aiming.aim) {
  (some(beat), _) => commentary.on_coming_beat(beat)
  (_, some(aim)) => commentary.on_aim(aim, outlook.beats, session.game.result_after(aim))
  _ if session.is_closing => commentary.on_closing_beat(session.game)
  _ if session.is_save_set_aside => commentary.on_unread_save(session.game)
  else => commentary.on_last_beat(session.game)
}

// The button goes away, so it hands the focus on, to where a second press does nothing.
fn skip_to_ending() {
  session.skip_closing_beats()
  Window.focus("ending")
}

fn open_backup() {
  @is_choosing_deal = false
  @is_backing_up = true
}

// On New game, where the focus would go back, an Enter that's held could deal over this game.
fn show_restored_game() {
  @is_backing_up = false
  if session.game.is_over() { Window.focus("ending") } else { keys.focus_place(keys.home) }
}

view Page() {
  <main
    class="dark"
    class.sunrise={session.has_come_out}
    on.keydown={keys.hear(event)}
    on.pointermove={aiming.move_over_page(event)}
    on.pointerleave={aiming.leave_page(event)}
  >
    <header>
      <h1>"Widening Circles"</h1>
      <p class="subtitle">
        <span class="mode">{session.game.mode.title}</span>
        " · "
        <span class="deal">"Deal {session.game.deal}"</span>
      </p>
    </header>
    <Tools on.help={@is_reading_help = true} on.new_game={@is_choosing_deal = true}/>
    <div class="player"><Hand/><Tally/><Stock/></div>
    <div class="middle" on.pointerdown={aiming.press_floor(event)}>
      // A new game gets a new floor, or the rings would spin all the way back to their start.
      <Floor key={session.redraw_key}/>
      if session.beats_ahead > 0 {
        <button class="plain veil" id="back-to-now" on.click={keys.back_to_now()}>
          <span>"Back to now"</span>
        </button>
      }
      if session.is_closing {
        <button class="small corner" on.click={skip_to_ending()}>"Skip to the ending"</button>
      }
      if session.game.is_over() and not pacing.is_dancing {
        // A restored game opens at its ending, even if the one before had been put aside.
        <Ending
          key={(session.redraw_key, session.game.deal, session.game.moves)}
          on.new_game={@is_choosing_deal = true}
        />
      }
    </div>
    <p
      class="commentary"
      class.aiming={aiming.aim is not none and session.beats_ahead == 0}
      role="status"
    >
      {@sentence}
    </p>
    <div class="ahead"><Beats/></div>
    if @is_choosing_deal {
      <NewGame on.backup={open_backup()} on.close={@is_choosing_deal = false}/>
    }
    if @is_backing_up {
      <Backup on.restore={show_restored_game()} on.close={@is_backing_up = false}/>
    }
    if @is_reading_help { <Help on.close={@is_reading_help = false}/> }
    <tooltips.Tooltips/>
  </main>
}
