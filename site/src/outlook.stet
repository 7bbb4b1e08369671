// What the player sees of the coming beats, given the gap that they're aiming at.
import ./aiming
import ./rules/forecast { Beat }
import ./session

pub live beats = session.game.preview(aiming.aim)
pub live offers = session.game.glows()

// The circle with the card in hand tried in that gap.
pub live circle = session.game.circle_with_card(aiming.aim)

// The beat that the player is looking ahead to.
pub live viewed_beat: Beat? = @beats.first_where(beat => beat.number == session.beats_ahead)

// That beat is shown just as its runs line up, and so before they've left or opened a ring.
pub live viewed_circle = forecast.circle_after(@circle, max(session.beats_ahead - 1, 0))

pub live viewed_rings = if @viewed_beat is none {
  @circle.rings
} else {
  @viewed_circle.turned_rings()
}
