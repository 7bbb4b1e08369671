// The unseen buttons that lie over the rings. They stay still while the cards turn beneath them.
import ../keys
import ../mouse
import ../rules/run { Place }
import ../session
import ../touch
import ./geometry { sector }

pub view Places() {
  for place in session.game.circle.places() key (place.ring, place.spoke) {
    <PlaceButton place={place}/>
  }
}

view PlaceButton(place: Place) {
  live card = session.game.circle.card_at(place)

  // A card that a stylus's tap tried has to stay, though the stylus hovers there as it's lifted.
  fn hover(event: PointerEvent) {
    if event.pen and session.pointed == place { return }
    if mouse.is_pointing(event) { session.point_at(place, is_by_mouse: true) }
  }

  // A stylus can leave before its click comes, which mustn't let go of the card that it hovered.
  fn hold(event: PointerEvent) {
    if event.pen and session.pointed == place { session.point_at(place) }
  }

  // A key places the card where it's seen, which the mouse may have moved from the focus.
  fn press_key(event: KeyEvent) {
    if event.repeat { return }
    if session.aim is some(aim) { session.play(aim) } else { session.point_at(place) }
  }

  <path
    class="place"
    class.gap={session.game.accepts(place)}
    d={sector(place)}
    role="button"
    aria-label="Ring {place.ring + 1}, spoke {place.spoke + 1}: {@card?.name() else "gap"}"
    id="place-{place.ring}-{place.spoke}"
    tabindex={if place == keys.home { 0 } else { -1 }}
    on.keydown.enter={press_key(event)}
    on.keydown.space.prevent={press_key(event)}
    on.pointermove={hover(event)}
    on.pointerleave={if not event.touch { session.take_mouse_off(place) }}
    on.pointerdown={hold(event)}
    on.click={touch.end_press(event, place)}
  />
}
