// The floor's border. Each run lights one of its little lamps, and the last opens a new ring.
import ../rules/circle { Progress }

const marigolds = 84

// Once every ring is open, the whole rim stays lit.
const all_lit = Progress { cleared: 14, needed: 14 }

pub view Rim(radius: F64, progress: Progress?) {
  live lamps = progress else all_lit

  <g class="rim" aria-hidden="true">
    <circle class="marigolds" r={radius + 6.0} pathLength={marigolds}/>
    <circle class="marigolds small" r={radius + 6.0} pathLength={marigolds}/>
    for lamp in 0..@lamps.needed {
      angle = (F64(lamp) + 0.5) * 360.0 / F64(@lamps.needed)
      <g
        class="little-lamp"
        class.lit={lamp < @lamps.cleared}
        transform="rotate({angle}) translate(0 {-radius - 11.0}) rotate({-angle})"
      >
        <circle r="15"/>
        <path class="flame" d="M0-13C2-8 5-5 5-2A5 5 0 0 1-5-2C-5-5-2-8 0-13Z"/>
        <path class="bowl" d="M-10 2Q-8 10 0 10Q8 10 10 2Z"/>
      </g>
    }
  </g>
}
