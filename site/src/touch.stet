// A finger or a stylus may not hover, so its first tap tries the card, and its second places it.
// The rings may move meanwhile, so a tap can begin on one place, or on none, and end on another.
import ./rules/run { Place }
import ./session

// Not every browser's click says what made it, so this remembers how the press began.
var is_touching = false

pub fn begin_press(event: PointerEvent) {
  @is_touching = event.touch or event.pen
  if @is_touching { session.begin_touch() }
}

pub fn end_press(event: PointerEvent, place: Place) {
  is_tap = @is_touching or event.touch or event.pen
  @is_touching = false
  if is_tap { session.tap(place) } else { session.play(place) }
}
