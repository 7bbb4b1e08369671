// How the card in hand is tried in a gap, let go and placed.
//
// - A pointer that hovers tries the card, and lets go of it on leaving that gap.
// - A tap or a key pins the card in a gap, where it stays until it's moved or let go.
// - A click places the card at once. A tap, Enter or Space places one that's already being tried.
import browser
import page
import ./pacing
import ./rules/run { Place }
import ./session
import ./views/geometry { floor_radius, is_in_sector }

table Pointer | can_hover: Bool | taps: Bool {
  mouse       | true            | false
  finger      | false           | true
  stylus      | true            | true
}

data Trial { place: Place, is_pinned: Bool }

data Tap {
  // Not every browser's click says what made it, so this is noted as the press begins.
  is_under_way: Bool = false,
  // Whether the card has been tried in one gap ever since the tap began. The rings may move
  // meanwhile, so a tap can begin on one place, or on none, and end on another.
  may_place: Bool = false,
}

var trial: Trial? = none

// This is always replaced whole. An edit of one field slows the same event's save, if it's large.
var tap = Tap {}

// In pixels from the window's top left corner. It's none while no pointer hovers over the page.
var hover_position: (F64, F64)? = none

// The gap in which the player is trying the card in hand.
pub live aim: Place? = match @trial?.place {
  some(place) if session.game.accepts(place) and not pacing.is_dancing => place
  else => none
}

// Trying the card.

pub fn pin_at(place: Place) { set_trial(Trial { place, is_pinned: true }) }

pub fn move_over_place(event: PointerEvent, place: Place) {
  // A card that a stylus's tap pinned has to stay so, though the stylus hovers as it's lifted.
  if is_stylus_on_tried_card(event, place) { return }
  if is_hovering(event) { set_trial(Trial { place, is_pinned: false }) }
}

pub fn press_place(event: PointerEvent, place: Place) {
  // A stylus can leave before its click comes, which mustn't let go of the card that it hovered.
  if is_stylus_on_tried_card(event, place) { pin_at(place) }
}

// The card stays where it is while a coming beat is shown, so that it turns with the rest.
fn set_trial(next: Trial?) {
  if session.beats_ahead > 0 { return }
  if next?.place != @trial?.place { @tap = Tap { ..@tap, may_place: false } }
  @trial = next
}

// Letting go of it.

pub fn let_go() { set_trial(none) }

pub fn leave_place(event: PointerEvent, place: Place) {
  if pointer_of(event).can_hover and hovered_place() == place { let_go() }
}

// The places can't hear a pointer while "Back to now" covers them, so the page follows it too.
pub fn move_over_page(event: PointerEvent) {
  if is_hovering(event) { @hover_position = (event.client_x, event.client_y) }
  let_go_if_pointer_has_left()
}

pub fn leave_page(event: PointerEvent) {
  if pointer_of(event).can_hover { @hover_position = none }
  let_go_if_pointer_has_left()
}

pub fn let_go_if_pointer_has_left() {
  if hovered_place() is some(place) and not is_under_pointer(place) { let_go() }
}

// Placing it.

pub fn press_floor(event: PointerEvent) {
  @tap = if pointer_of(event).taps {
    Tap { is_under_way: true, may_place: @aim is not none }
  } else {
    Tap { ..@tap, is_under_way: false }
  }
}

pub fn click_place(event: PointerEvent, place: Place) {
  is_tap = @tap.is_under_way or pointer_of(event).taps
  @tap = Tap { ..@tap, is_under_way: false }
  if not is_tap or (@tap.may_place and @aim == place) { session.play(place) } else { pin_at(place) }
}

// Enter or Space places the card where it's seen, which a pointer may have moved from the focus.
pub fn press_key(event: KeyEvent, focused: Place) {
  if event.repeat { return }
  if @aim is some(aim) { session.play(aim) } else { pin_at(focused) }
}

// Telling what a pointer is, and where.

fn pointer_of(event: PointerEvent) -> Pointer {
  if event.pen { :stylus } else if event.touch { :finger } else { :mouse }
}

fn is_hovering(event: PointerEvent) -> Bool {
  match pointer_of(event) {
    :mouse => true
    :finger => false
    // Its pressure can't tell whether it touches, since a light touch may have none.
    :stylus => browser.event_of(event.handle)?.as<MouseEvent>()?.buttons == 0
  }
}

fn is_stylus_on_tried_card(event: PointerEvent, place: Place) -> Bool {
  pointer_of(event) == :stylus and @trial?.place == place
}

// Where the card is being tried, unless it's pinned there.
fn hovered_place() -> Place? {
  tried = try @trial
  if tried.is_pinned { none } else { tried.place }
}

// A place that's covered, or still zooming, counts as where it will come to rest.
fn is_under_pointer(place: Place) -> Bool {
  (x, y) = @hover_position else return false
  if page.exists("#{button_id(place)}:hover") { return true }
  floor = page.rect("#floor") else return false
  scale = 2.0 * floor_radius(session.game.circle.rings.size) / min(floor.width, floor.height)
  right = x - (floor.x + floor.width / 2.0)
  down = y - (floor.y + floor.height / 2.0)
  is_in_sector(place, right * scale, down * scale)
}

pub fn button_id(place: Place) -> HtmlName { "place-{place.ring}-{place.spoke}" }
