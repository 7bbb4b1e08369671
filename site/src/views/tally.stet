// The score, and how near the game is to its next ring and to its end.
import ../session

const few_gaps = 4

pub view Tally() {
  live circle = session.game.circle
  live gaps = @circle.gaps().size

  <dl class="tally">
    <div class="score"><dt>"Score"</dt><dd>{session.game.score.with_commas()}</dd></div>
    <div class="best"><dt>"Best"</dt><dd>{session.best_score.with_commas()}</dd></div>
    <div class="gaps" class.few={@gaps <= few_gaps}><dt>"Gaps"</dt><dd>"{@gaps}"</dd></div>
    <div class="runs"><dt>"Runs"</dt><dd>"{@circle.runs_cleared}"</dd></div>
    <div class="widening">
      <dt>"Next ring"</dt>
      <dd>
        if @circle.progress() is some(progress) {
          "in {(progress.needed - progress.cleared).with_noun("run", "runs")}"
        } else {
          "all open"
        }
      </dd>
    </div>
  </dl>
}
