// The list of coming beats.
import ../outlook
import ../rules/forecast { Beat }
import ../session
import ./card { Picture }

pub view Beats() {
  <section class="beats">
    <h2>"Coming beats"</h2>
    <ol>
      for beat in outlook.beats key beat.number { <li><BeatRow beat={beat}/></li> }
    </ol>
    if session.game.awaits_card() { <p>"Choose a beat to see the rings turn to it."</p> }
  </section>
}

view BeatRow(beat: Beat) {
  <button
    class="plain beat"
    class.clears={not beat.runs.is_empty()}
    class.late={not beat.is_in_reach}
    id="beat-{beat.number}"
    aria-pressed={session.beats_ahead == beat.number}
    disabled={not session.game.awaits_card()}
    on.click={session.look_ahead(beat.number)}
  >
    <span class="count">"{beat.number}"</span>
    <span class="lines">
      for run in beat.runs key (run.spoke, run.span.from) {
        <span class="line">
          for card in run.cards key card.rank { <Picture card={card}/> }
        </span>
      }
    </span>
    <span class="outcome">
      if not beat.runs.is_empty() {
        <strong>
          if beat.is_in_reach { "+{beat.points()}" } else { "too late" }
        </strong>
      }
      if beat.is_in_reach {
        <small class.last={beat.gaps_left == 0}>{beat.gaps_left.with_noun("gap", "gaps")}</small>
      }
      if beat.is_closing { <span class="closing">"closing"</span> }
    </span>
  </button>
}
