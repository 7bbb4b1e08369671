// What's shown once the game is over.
import ../rules/dawn { goal }
import ../session

const petals = 28

pub view Ending(on.new_game) {
  var is_aside = false

  if not @is_aside {
    <section
      class="ending"
      class.won={session.has_come_out}
      id="ending"
      tabindex="-1"
      aria-label="The end of the game"
    >
      if session.has_come_out { <Petals/> }
      <Verdict/>
      <Figures/>
      <button class="primary" on.click={on.new_game()}>"Play again"</button>
    </section>
  }
  <button class="small corner" on.click={@is_aside = not @is_aside}>
    if @is_aside { "Show the ending" } else { "See the rings" }
  </button>
}

view Verdict() {
  match session.game.result_at_dawn() {
    some(reached) if reached.comes_out() => {
      <h2>"It came out!"</h2>
      <p class="left">"{reached.cards()} left at dawn"</p>
    }
    some(reached) => {
      <h2>"The game is lost"</h2>
      <p class="left">"{reached.cards()} left, {reached.cards_left - goal} too many"</p>
    }
    none => {
      <h2>"The circle is full"</h2>
      if session.game.mode == :until_dawn {
        <p class="left">"Lost, with {session.game.circle.card_count()} cards left"</p>
      }
    }
  }
}

view Figures() {
  live game = session.game

  <p class="total">"{@game.score.with_commas()} points"</p>
  <div class="honors">
    if session.is_new_record { <p class="badge primary">"New record"</p> }
    if @game.score > 0 and @game.score == session.best_score {
      // At dawn, "best" alone would seem to be about the result, which goes by the cards left.
      <p class="badge primary">
        if @game.result_at_dawn() is none { "Your best yet" } else { "Best score" }
      </p>
    }
  </div>
  <p class="summary">
    "{@game.circle.runs_cleared.with_noun("run", "runs")} in {@game.beats()} beats, "
    "on {@game.circle.rings.size} rings"
  </p>
}

// These open around the ending, and make it the rising sun.
view Petals() {
  <svg class="petals" viewBox="-130 -130 260 260" aria-hidden="true">
    for petal in 0..petals {
      <path
        d="M0-128Q11-112 0-101Q-11-112 0-128Z"
        transform="rotate({F64(petal) * 360.0 / F64(petals)})"
      />
    }
  </svg>
}
