// Where the mouse is. The places can't hear it while "Back to now" covers them, so the page does.
import browser
import page
import ./rules/run { Place }
import ./views/geometry { floor_radius, is_in_sector }

// In pixels from the window's top left corner. It's none while the mouse is off the page.
var position: (F64, F64)? = none

// A stylus counts as the mouse while it hovers, and as a finger while it touches. Its pressure
// can't tell those apart, since a light touch may have none.
pub fn is_pointing(event: PointerEvent) -> Bool {
  if not event.pen { return not event.touch }
  browser.event_of(event.handle)?.as<MouseEvent>()?.buttons == 0
}

pub fn move(event: PointerEvent) {
  if is_pointing(event) { @position = (event.client_x, event.client_y) }
}

pub fn leave_page(event: PointerEvent) {
  if not event.touch { @position = none }
}

// A place that's covered, or still zooming, counts as where it will rest on this many rings.
pub fn is_on(place: Place, ring_count: Int) -> Bool {
  (x, y) = @position else return false
  if page.exists("#place-{place.ring}-{place.spoke}:hover") { return true }
  floor = page.rect("#floor") else return false
  scale = 2.0 * floor_radius(ring_count) / min(floor.width, floor.height)
  right = x - (floor.x + floor.width / 2.0)
  down = y - (floor.y + floor.height / 2.0)
  is_in_sector(place, right * scale, down * scale)
}
