// How a game of Until dawn stands.
import ../rules/dawn { goal }
import ../session

pub view Stock() {
  to_place = session.game.cards_to_place() else return

  <dl class="stock">
    <div class="to-place"><dt>"Still to place"</dt><dd>"{to_place}"</dd></div>
    <div class="on-rings"><dt>"On the rings"</dt><dd>"{session.game.circle.card_count()}"</dd></div>
    <div class="goal"><dt>"Goal"</dt><dd>"{goal} or fewer"</dd></div>
    <div class="record">
      <dt>"Record"</dt>
      <dd>
        match session.records.get(session.game.deal) {
          some(record) => "{record.cards_left} left, {record.score.with_commas()}"
          none => "none yet"
        }
      </dd>
    </div>
  </dl>
}
