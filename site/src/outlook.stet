// What the player sees of the coming beats, given the gap that they're aiming at.
import ./rules/forecast
import ./session

pub live beats = session.game.preview(session.aim)
pub live offers = forecast.offers(session.game.circle, session.game.card())

// The circle with the card in hand tried in that gap.
pub live circle = session.game.circle_with_card(session.aim)
