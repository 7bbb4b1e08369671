// The rules, as the player reads them.
import icons { Icon }
import widgets/dialog
import widgets/shortcuts
import ../keys
import ../rules/cards { Card, Rank, Suit }
import ../rules/circle { runs_needed }
import ../rules/dawn { closing_beats, goal, stock_size }
import ../rules/run { points_for_length }
import ../rules/spoke { runs_to_clear }
import ./card { Picture }
import ./dialog_header { DialogHeader }

pub view Help(on.close) {
  <dialog.Dialog class="help" aria-label="The rules" on.close={on.close()}>
    <DialogHeader title="How to play" on.close={on.close()}/>
    <div class="pages">
      <div><Rules/><Backups/></div>
      <div><Games/><Planning/></div>
    </div>
  </dialog.Dialog>
}

view Rules() {
  <h4>"Place a card, and the rings step"</h4>
  <p>
    "Put your card in any gap. Then comes a beat: every ring steps one spoke for each of its "
    "arrowheads. The game ends when a beat leaves no gap."
  </p>

  <h4>"Runs leave along the spokes"</h4>
  <p>
    "A run is three or more cards side by side on a spoke, counting up or down. Three score "
    "{points_for_length(3)}, four {points_for_length(4)}, five {points_for_length(5)} and six "
    "{points_for_length(6)}. One suit doubles a run. Two runs on one beat score double, three "
    "triple, and so on."
  </p>
  <Example ranks={[7, 2, 3, 4]}>"A run can start on any ring."</Example>
  <Example ranks={[3, 4, 5, 4, 3, 2]}>"If runs share a card, the longest leaves."</Example>
  <Example ranks={[3, 4, 5, 4, 3]}>"In a tie, the one nearer the lamp leaves."</Example>

  <h4>"The circle widens"</h4>
  <p>
    "Each run lights a lamp on the rim. A new ring opens after {runs_needed(4)}, "
    "{runs_needed(5)} and {runs_needed(6)} runs in all."
  </p>
}

view Games() {
  <h4>"Until dawn, or Endless"</h4>
  <p>
    "Until dawn has {stock_size} cards to place. After the last, the rings dance {closing_beats} "
    "closing beats by themselves, and the game comes out if {goal} cards or fewer are left. With "
    "more, or a full circle, it's lost. Try the last card to see the result first. Undo takes it "
    "back with its closing beats."
  </p>
  <p>
    "Each deal keeps a record, won or lost: fewest cards left, and then highest score. A full "
    "circle sets none. Endless has no last card and no records, and shares your best score. "
    "Choose either in New game."
  </p>
}

view Backups() {
  <h4>"Take your play to another browser"</h4>
  <p>
    "Choose Backup in New game, and copy the line. It has your game, best score and records. In "
    "the other browser, paste it in Backup's box and press Restore. That replaces the game there, "
    "and can't be undone, but any better score or record there is kept."
  </p>
}

view Planning() {
  <h4>"Plan a few beats ahead"</h4>
  <p>
    "Any two cards on different rings meet once in seven beats. So put a 4 one ring away from a 5, "
    "and it's only the third card that needs an exact place."
  </p>
  <ul>
    <li>
      <span class="mark glow">"+30"</span>
      "Your card makes a run here, and changes the coming points by this much."
    </li>
    <li>
      <span class="mark dashed">"7"</span>
      "After the move that you're trying, your next card could make a run here."
    </li>
    <li><span class="mark solid">"2"</span>"This card leaves in two beats."</li>
  </ul>
  <p>
    "The coming beats happen just as they're shown, unless a card that you place later joins a "
    "run. A later card's run can break up a run that was shown, and so bring the end sooner. "
    "Point at a gap to try your card there. With a finger or a stylus, tap to try and tap again "
    "to place."
  </p>

  <details>
    <summary>"Keys"</summary>
    <p>"Aim with the arrows, and place the card with Enter or Space."</p>
    <shortcuts.Sheet commands={keys.commands}/>
  </details>
}

// A spoke with the lamp on its left. The game's own rule picks the cards that are lit.
view Example(ranks: List<Rank>, children: view()) {
  live cards =
    List.filled_by(ranks.size, i => Card { rank: ranks[i], suit: Suit.all[i % Suit.all.size] })
  live cleared = runs_to_clear(@cards.map(card => some(card)))

  <figure>
    <div class="spoke">
      <Icon name={icons.flame}/>
      for ring, card in @cards key ring {
        <span class.cleared={@cleared.any(span => span.has(ring))}><Picture card={card}/></span>
      }
    </div>
    <figcaption>children()</figcaption>
  </figure>
}
