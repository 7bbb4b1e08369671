// Choosing a game and a deal.
import locale
import time
import widgets/dialog
import ../rules/cards { Deal, last_deal }
import ../rules/dawn { Mode, goal, stock_size }
import ../rules/records { deals_come_out }
import ../session

pub view NewGame(on.backup, on.close) {
  var deal: Deal? = 1 + Random.below(last_deal)
  var mode = session.game.mode

  fn start() {
    session.start(@deal else return, @mode)
    on.close()
  }

  <dialog.Dialog aria-label="Choose a deal" on.close={on.close()}>
    <form on.submit={start()}>
      <h3>"Choose a deal"</h3>
      <fieldset>
        <legend>"Game"</legend>
        <div class="row">
          for choice in Mode.all {
            <label>
              <input type="radio" name="mode" checked={@mode == choice} on.change={@mode = choice}/>
              {choice.title}
            </label>
          }
        </div>
        <small>
          match @mode {
            :until_dawn => "Place {stock_size} cards, and win by leaving {goal} or fewer."
            :endless => "Play for points, until no gap remains."
          }
        </small>
      </fieldset>
      <label>
        "Deal number"
        <input inputmode="numeric" value={edit @deal}/>
        <small>
          "From 1 to {last_deal}. A friend who plays the same number gets the same cards."
        </small>
      </label>
      <div class="row">
        <button type="button" class="small" on.click={@deal = todays_deal()}>"Today's deal"</button>
        <button type="button" class="small" on.click={@deal = session.game.deal}>
          "This deal again"
        </button>
      </div>
      <Records deal={@deal}/>
      if session.is_under_way {
        <p class="warning">"This replaces the game that you're playing."</p>
      }
      <footer>
        <button type="button" class="backup" on.click={on.backup()}>"Backup"</button>
        // A replaced game can't be brought back, so a second press of Enter mustn't replace it.
        <button type="button" autofocus={session.is_under_way} on.click={on.close()}>
          "Cancel"
        </button>
        <button class="primary" autofocus={not session.is_under_way} disabled={@deal is none}>
          "Deal"
        </button>
      </footer>
    </form>
  </dialog.Dialog>
}

view Records(deal: Deal?) {
  live come_out = deals_come_out(session.records)

  <p class="records" role="status">
    if deal is some(number) {
      <span>
        match session.records.get(number) {
          some(record) => {
            "Deal {number}'s record: {record.cards()} left, {record.score.with_commas()} points."
          }
          none => "Deal {number} has no record yet."
        }
      </span>
    }
    <span class="muted">"{@come_out.with_noun("deal has", "deals have")} come out."</span>
  </p>
}

fn todays_deal() -> Deal? { deal_for(try locale.local_date(Clock.now())) }

// The date as YYMMDD.
fn deal_for(date: time.Date) -> Deal? {
  Deal.of(date.year % 100 * 10_000 + date.month * 100 + date.day)
}
