// The dance floor, drawn in layers from the ground up.
import ../outlook
import ../rules/ring { spokes }
import ../rules/run { Run }
import ../session
import ./geometry { point, ring_radius, ring_width }
import ./hints { Hints, Trails }
import ./lamp { Lamp }
import ./places { Places }
import ./rings { Band, Dancers }
import ./rim { Rim }
import ./runs { Beam, Celebration }

const margin = 30.0

pub view Floor() {
  live rings = outlook.circle.rings
  live leaving: List<Run> = if session.play.running { session.game.last_runs } else { [] }
  live edge = ring_radius(@rings.size) - ring_width / 2.0

  <svg id="floor" viewBox="-500 -500 1000 1000" role="group" aria-label="The rings">
    <g class="zoom" style.scale="{500.0 / (@edge + margin)}">
      for ring in 0..@rings.size { <Band ring={ring}/> }
      for spoke in 0..spokes { <path class="spoke" d="M 0 0 L {point(@edge, F64(spoke))}"/> }
      <Rim key={@rings.size} radius={@edge} progress={outlook.circle.progress()}/>
      <Lamp/>
      for i, run in @leaving key i { <g class="flash"><Beam run={run}/></g> }
      if session.aim is some(aim) { <Trails aim={aim}/> }
      for ring, cards in @rings key ring {
        <Dancers ring={ring} cards={cards} beats={session.game.moves.size} leaving={@leaving}/>
      }
      if not session.play.running and not session.game.is_over() { <Hints/> }
      if not @leaving.is_empty() { <Celebration runs={@leaving}/> }
      <Places/>
    </g>
  </svg>
}
