// The unseen buttons that lie over the rings. They stay still while the cards turn beneath them.
import ../aiming
import ../keys
import ../rules/run { Place }
import ../session
import ./geometry { sector }

pub view Places() {
  for place in session.game.circle.places() key (place.ring, place.spoke) {
    <PlaceButton place={place}/>
  }
}

view PlaceButton(place: Place) {
  live card = session.game.circle.card_at(place)

  <path
    class="place"
    class.gap={session.game.accepts(place)}
    d={sector(place)}
    role="button"
    aria-label="Ring {place.ring + 1}, spoke {place.spoke + 1}: {@card?.name() else "gap"}"
    id={aiming.button_id(place)}
    tabindex={if place == keys.home { 0 } else { -1 }}
    on.keydown.enter={aiming.press_key(event, place)}
    on.keydown.space.prevent={aiming.press_key(event, place)}
    on.pointermove={aiming.move_over_place(event, place)}
    on.pointerleave={aiming.leave_place(event, place)}
    on.pointerdown={aiming.press_place(event, place)}
    on.click={aiming.click_place(event, place)}
  />
}
