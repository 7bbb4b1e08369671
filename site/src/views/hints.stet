// The marks on the rings that help with planning.
import ../aiming
import ../outlook
import ../rules/forecast { Offer, carried, departure }
import ../rules/ring { Spoke, pace, spokes }
import ../rules/run { Place }
import ../session
import ./geometry { arc_to, card_radius, center_of, degrees, move_to, ring_radius }
import ./runs { Beam }

// These go under the cards. They show the aimed card's way to its run, or else its first step.
pub view Trails(aim: Place) {
  live beat = departure(outlook.beats, aim) else outlook.beats[0]
  live landing = carried(aim, @beat.number)

  if @beat.runs.first_where(run => run.covers(@landing)) is some(run) {
    <Beam run={run}/>
    for ring in run.span.from..run.span.to {
      <Trail from={carried(Place { ring, spoke: run.spoke }, -@beat.number)} to={run.spoke}/>
    }
  } else {
    <Trail from={aim} to={@landing.spoke}/>
  }
}

// An arrow in the direction that the ring turns, which leaves out any whole laps.
view Trail(from: Place, to: Spoke) {
  facing = if pace(from.ring) > 0 { 1 } else { -1 }
  steps = ((to - from.spoke) * facing).floor_mod(spokes)

  if steps == 0 { return }

  // The arrow stops short, so that a card on that spoke doesn't hide its head.
  radius = ring_radius(from.ring)
  start = F64(from.spoke)
  end = start + F64(facing) * (F64(steps) - 1.25 * card_radius / radius)

  <g class="trail">
    <path class="dotted" d="M {center_of(from)} {arc_to(radius, start, end)}"/>
    <path
      d="M-11-8L0 0L-11 8Z"
      transform="rotate({degrees(end)}) translate(0 {-radius}) scale({facing} 1)"
    />
  </g>
}

// These go over the cards.
pub view Hints() {
  live follow_ups: List<Place> = aiming.aim.map(aim => session.game.follow_ups(aim)) else []

  <g class="hints" aria-hidden="true">
    for offer in outlook.offers key (offer.place.ring, offer.place.spoke) {
      if offer.place != aiming.aim {
        <Glow offer={offer} shares_gap={@follow_ups.has(offer.place)}/>
      }
    }
    if aiming.aim is some(aim) {
      <circle class="aim" r={card_radius + 3.0} transform={move_to(aim)}/>
    }
    for place in @follow_ups key (place.ring, place.spoke) {
      <FollowUp place={place} shares_gap={outlook.offers.any(offer => offer.place == place)}/>
    }
    for place in outlook.circle.places() key (place.ring, place.spoke) {
      <Countdown place={place}/>
    }
  </g>
}

// In a gap that has both marks, the points move up, and the next card's mark fits below them.
view Glow(offer: Offer, shares_gap: Bool) {
  <g class="offer" class.poor={offer.gain <= 0} transform={move_to(offer.place)}>
    <circle r={card_radius}/>
    <text y={if shares_gap { -4 } else { 8 }}>
      {offer.label()}
    </text>
  </g>
}

view FollowUp(place: Place, shares_gap: Bool) {
  card = session.game.card(1) else return
  (middle, radius, baseline) = if shares_gap { (19, 15.0, 27) } else { (0, card_radius - 5.0, 10) }

  <g class="follow-up" class.shared={shares_gap} transform={move_to(place)}>
    <circle cy={middle} r={radius}/>
    <text y={baseline}>"{card.rank}"</text>
  </g>
}

view Countdown(place: Place) {
  if departure(outlook.beats, place) is some(beat) {
    <g class="countdown" class.late={not beat.is_in_reach} transform={move_to(place)}>
      <circle class="halo" r={card_radius + 1.5}/>
      <circle class="tag" cx="26" cy="-25" r="13"/>
      <text x="26" y="-18.5">"{beat.number}"</text>
    </g>
  }
}
