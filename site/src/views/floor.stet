// The dance floor, drawn in layers from the ground up.
import ../aiming
import ../outlook
import ../pacing
import ../rules/ring { spokes }
import ../rules/run { Run }
import ../session
import ./geometry { floor_radius, point, rim_radius }
import ./hints { Hints, Trails }
import ./lamp { Lamp }
import ./places { Places }
import ./rim { Rim }
import ./rings { Band, Dancers }
import ./runs { Beam, Celebration }

live rings = outlook.viewed_rings
live edge = rim_radius(@rings.size)
live leaving: List<Run> = if pacing.is_dancing { session.game.last_runs } else { [] }

pub view Floor() {
  live beats = session.game.beats() + session.beats_ahead
  live is_awaiting_card =
    session.beats_ahead == 0 and not pacing.is_dancing and session.game.awaits_card()

  <svg id="floor" viewBox="-500 -500 1000 1000" role="group" aria-label="The rings">
    <circle class="night" r="500"/>
    <g class="zoom" style.scale="{500.0 / floor_radius(@rings.size)}">
      <Ground/>
      <Lights/>
      for ring, cards in @rings key ring {
        <Dancers ring={ring} cards={cards} beats={@beats} leaving={@leaving}/>
      }
      // One closing beat's runs can follow straight on another's, and the key lights them afresh.
      if not @leaving.is_empty() { <Celebration key={@beats} runs={@leaving}/> }
      if @is_awaiting_card { <Hints/> }
      <Places/>
    </g>
  </svg>
}

view Ground() {
  <g class="ground" class.foreseen={session.beats_ahead > 0}>
    for ring in 0..@rings.size { <Band ring={ring}/> }
    for spoke in 0..spokes { <path class="spoke" d="M 0 0 L {point(@edge, F64(spoke))}"/> }
    <Rim key={@rings.size} radius={@edge} progress={outlook.viewed_circle.progress()}/>
    <Lamp/>
  </g>
}

view Lights() {
  if outlook.viewed_beat is some(beat) {
    for i, run in beat.runs key i {
      <g class="late-light" key={beat.number}><Beam run={run}/></g>
    }
  } else if aiming.aim is some(aim) {
    <Trails aim={aim}/>
  }
  for i, run in @leaving key (session.game.beats(), i) { <g class="flash"><Beam run={run}/></g> }
}
