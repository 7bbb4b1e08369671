import ./commentary
import ./session
import ./views/ending { Ending }
import ./views/floor { Floor }
import ./views/hand { Hand }
import ./views/tally { Tally }

view Page() {
  <main class="dark">
    <header><h1>"Widening Circles " <small>"Patience"</small></h1></header>
    <div class="player"><Hand/><Tally/></div>
    <div class="middle">
      <Floor/>
      if session.game.is_over() and not session.play.running { <Ending/> }
    </div>
    <p class="commentary" role="status">{commentary.on_last_beat(session.game)}</p>
  </main>
}
