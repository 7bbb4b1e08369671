// The unseen buttons that lie over the rings. They stay still while the cards turn beneath them.
import ../rules/run { Place }
import ../session
import ./geometry { sector }

pub view Places() {
  for place in session.game.circle.places() key (place.ring, place.spoke) {
    <PlaceButton place={place}/>
  }
}

view PlaceButton(place: Place) {
  live card = session.game.circle.card_at(place)

  <path
    class="place"
    class.gap={@card is none}
    d={sector(place)}
    role="button"
    aria-label="Ring {place.ring + 1}, spoke {place.spoke + 1}: {@card?.name() else "gap"}"
    tabindex="0"
    on.keydown.enter={session.play(place)}
    on.click={session.play(place)}
  />
}
