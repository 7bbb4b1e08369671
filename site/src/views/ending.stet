// What's shown once no gap remains.
import ../session

pub view Ending() {
  live game = session.game

  <section class="ending" aria-label="The end of the game">
    <h2>"The circle is full"</h2>
    <p class="total">"{@game.score.with_commas()} points"</p>
    <p class="summary">
      "{@game.circle.runs_cleared.with_noun("run", "runs")} in {@game.moves.size} beats, "
      "on {@game.circle.rings.size} rings"
    </p>
  </section>
}
