// What the player sees of the coming beats, given the gap that they're aiming at.
import ./session

pub live beats = session.game.preview(session.aim)

// The circle with the card in hand tried in that gap.
pub live circle = session.game.circle_with_card(session.aim)
