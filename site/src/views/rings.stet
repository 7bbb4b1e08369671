// The rings, and the cards that ride on them.
import ../rules/ring { Ring, RingIndex, pace, spoke_after, spokes }
import ../rules/run { Place, Run, card_in_a_run }
import ./card { Face }
import ./geometry { card_radius, degrees, point, ring_radius, ring_width }

pub view Band(ring: RingIndex) {
  <g class="band" class.backward={pace(ring) < 0}>
    <circle class="cloth" r={ring_radius(ring)} stroke-width={ring_width - 3.0}/>
    <circle class="hem" r={ring_radius(ring) + ring_width / 2.0}/>
  </g>
}

// A card keeps its seat on the ring, and the whole ring is rotated by all the steps that it has
// taken. That lets a CSS transition play each turn, forward or back.
pub view Dancers(ring: RingIndex, cards: Ring, beats: Int, leaving: List<Run>) {
  live steps = pace(ring) * beats
  live angle = degrees(F64(@steps))

  <g class="dancers turning ring-{ring}" style.rotate="{@angle}deg" aria-hidden="true">
    for seat in 0..spokes {
      place = Place { ring, spoke: spoke_after(seat, @steps) }
      <Footprints ring={ring} steps={F64(seat) + 0.5}/>
      <g class="seat" transform="translate({point(ring_radius(ring), F64(seat))})">
        <circle class="hollow" r={card_radius - 5.0}/>
        <g class="turning" style.rotate="{-@angle}deg">
          if cards[place.spoke] is some(card) { <Face card={card}/> }
          if card_in_a_run(place, leaving) is some(card) {
            <g class="leaving"><Face card={card}/></g>
          }
        </g>
      </g>
    }
  </g>
}

// One arrowhead for each spoke that the ring steps, pointing the way that it goes.
view Footprints(ring: RingIndex, steps: F64) {
  live count = pace(ring).abs()
  live facing = pace(ring) / @count

  <g
    class="footprints"
    transform="rotate({degrees(steps)}) translate(0 {-ring_radius(ring)}) scale({@facing} 1)"
  >
    for i in 0..@count { <path d="M {i * 10 - @count * 5 + 2} -7 l 6 7 l -6 7"/> }
  </g>
}
