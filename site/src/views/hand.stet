// The card to place, and the ones that follow it.
import ../session
import ./card { Picture }

const cards_shown_ahead = 3

pub view Hand() {
  <section
    class="hand"
    class.compact={session.game.mode == :until_dawn}
    class.spent={not session.game.awaits_card()}
    aria-label="Your cards"
  >
    <div class="current">
      <h2>"To place"</h2>
      if session.game.card() is some(card) {
        <div class="drawn" key={session.game.moves.size}><Picture card={card}/></div>
      } else {
        <div class="vacant"></div>
      }
    </div>
    <div class="next">
      <h2 class.spent={session.game.card(1) is none}>"Then"</h2>
      <ol>
        for ahead in 1..=cards_shown_ahead {
          if session.game.card(ahead) is some(card) { <li><Picture card={card}/></li> }
        }
      </ol>
    </div>
  </section>
}
