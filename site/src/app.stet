import widgets/tooltips
import ./commentary
import ./outlook
import ./session
import ./views/beats { Beats }
import ./views/ending { Ending }
import ./views/floor { Floor }
import ./views/hand { Hand }
import ./views/tally { Tally }
import ./views/tools { Tools }

live sentence = match (outlook.viewed_beat, session.aim) {
  (some(beat), _) => commentary.on_coming_beat(beat)
  (_, some(aim)) => commentary.on_aim(aim, outlook.beats)
  else => commentary.on_last_beat(session.game)
}

view Page() {
  <main class="dark">
    <header><h1>"Widening Circles " <small>"Patience"</small></h1></header>
    <Tools/>
    <div class="player"><Hand/><Tally/></div>
    <div class="middle">
      <Floor/>
      if session.beats_ahead > 0 {
        <button class="plain veil" on.click={session.look_at_present()}>
          <span>"Back to now"</span>
        </button>
      }
      if session.game.is_over() and not session.play.running { <Ending/> }
    </div>
    <p class="commentary" role="status">{@sentence}</p>
    <div class="ahead"><Beats/></div>
    <tooltips.Tooltips/>
  </main>
}
