// What's shown once no gap remains.
import ../session

pub view Ending(on.new_game) {
  live game = session.game

  <section class="ending" aria-label="The end of the game">
    <h2>"The circle is full"</h2>
    <p class="total">"{@game.score.with_commas()} points"</p>
    if @game.score > 0 and @game.score == session.best_score {
      <p class="badge primary">"Your best yet"</p>
    }
    <p class="summary">
      "{@game.circle.runs_cleared.with_noun("run", "runs")} in {@game.moves.size} beats, "
      "on {@game.circle.rings.size} rings"
    </p>
    <button class="primary" on.click={on.new_game()}>"Play again"</button>
  </section>
}
