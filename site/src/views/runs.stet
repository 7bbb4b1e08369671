// How a run is lit up on the rings.
import ../rules/run { Place, Run, points_for }
import ./geometry { center_of, move_to }

pub view Beam(run: Run) {
  inner = center_of(Place { ring: run.span.from, spoke: run.spoke })
  outer = center_of(Place { ring: run.span.to - 1, spoke: run.spoke })

  <path class="beam" d="M {inner} L {outer}"/>
}

const sparks_per_card = 7

// Once the rings have turned, each run bursts into sparks, and the points rise over the lamp.
pub view Celebration(runs: List<Run>) {
  <g class="celebration" aria-hidden="true">
    for i, run in runs key i {
      for ring in run.span.from..run.span.to { <Sparks place={Place { ring, spoke: run.spoke }}/> }
    }
    <text class="points" y="-40">"+{points_for(runs)}"</text>
  </g>
}

view Sparks(place: Place) {
  for spark in 0..sparks_per_card {
    angle = spark * 360 / sparks_per_card + place.ring * 20
    <g transform="{move_to(place)} rotate({angle})">
      <path class="spark" d="M0-9Q7 0 0 9Q-7 0 0-9Z"/>
    </g>
  }
}
