// The list of coming beats.
import ../outlook
import ../rules/forecast { Beat }
import ./card { Picture }

pub view Beats() {
  <section class="beats">
    <h2>"Coming beats"</h2>
    <ol>
      for beat in outlook.beats key beat.number { <li><BeatRow beat={beat}/></li> }
    </ol>
  </section>
}

view BeatRow(beat: Beat) {
  <div class="beat" class.clears={not beat.runs.is_empty()} class.late={not beat.is_in_reach}>
    <span class="count">"{beat.number}"</span>
    <span class="lines">
      for run in beat.runs key (run.spoke, run.span.from) {
        <span class="line">
          for card in run.cards key card.rank { <Picture card={card}/> }
        </span>
      }
    </span>
    <span class="outcome">
      if not beat.runs.is_empty() {
        <strong>
          if beat.is_in_reach { "+{beat.points()}" } else { "too late" }
        </strong>
      }
      if beat.is_in_reach {
        <small class.last={beat.gaps_left == 0}>{beat.gaps_left.with_noun("gap", "gaps")}</small>
      }
    </span>
  </div>
}
