// How a run is lit up on the rings.
import ../rules/run { Place, Run }
import ./geometry { center_of }

pub view Beam(run: Run) {
  inner = center_of(Place { ring: run.span.from, spoke: run.spoke })
  outer = center_of(Place { ring: run.span.to - 1, spoke: run.spoke })

  <path class="beam" d="M {inner} L {outer}"/>
}
