// The card to place, and the ones that follow it.
import ../session
import ./card { Picture }

const cards_shown_ahead = 3

pub view Hand() {
  <section class="hand" class.spent={session.game.is_over()} aria-label="Your cards">
    <div class="current">
      <h2>"To place"</h2>
      <div class="drawn" key={session.game.moves.size}><Picture card={session.game.card()}/></div>
    </div>
    <div class="next">
      <h2>"Then"</h2>
      <ol>
        for ahead in 1..=cards_shown_ahead { <li><Picture card={session.game.card(ahead)}/></li> }
      </ol>
    </div>
  </section>
}
