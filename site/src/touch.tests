// Whatever happens while a finger is down, its tap places only the card that was being tried, in
// the gap where it was being tried, when it landed.
import json
import test_tabs { BrowserTab, css, open_tab, wait }
import ./playing { gap, marks, open_dawn, stored_save }
import ./rules/recordings { game_a, moves_of }
import ./rules/run { Place }
import ./saves { Saved }

with test_tabs

fn saved_moves(tab: BrowserTab) -> List<Place> {
  json.decode<Saved>(stored_save(tab) else panic("nothing was saved")).moves
}

// This point is just inside gap 4/1 of four rings, and in gap 3/1 of three.
fn land_finger(tab: BrowserTab) { tab.finger_down(css("#floor"), 0.0, -380.0) }

type Meanwhile =
  | ring_closes
  | window_narrows
  | mouse_tries_it
  | mouse_tries_another
  | mouse_clicks_elsewhere
  | other_tab_changes_card

test "a tap places only what was being tried when the finger landed, whatever happens meanwhile" {
  set_time_limit(120s)
  meanwhile = Meanwhile.all[each(0..Meanwhile.all.size)]
  for tried in moves_of("41 31") {
    tab = open_dawn(game_a.moves()[..13])
    tab.resize(390, 844)
    other = open_tab("/")
    tab.tap(gap(tried.ring + 1, tried.spoke + 1))
    land_finger(tab)
    match meanwhile {
      :ring_closes => tab.press("u")
      :window_narrows => tab.resize(320, 844)
      :mouse_tries_it => tab.hover(gap(4, 1))
      :mouse_tries_another => tab.hover(gap(4, 4))
      :mouse_clicks_elsewhere => tab.click(css("h1"))
      :other_tab_changes_card => {
        other.click(gap(4, 4))
        tab.hover(gap(4, 1))
      }
    }

    before = saved_moves(tab)
    tab.finger_up()
    after = saved_moves(tab)
    expect after == before or after == game_a.moves()[..13] + [tried]
    for opened in [tab, other] { opened.close() }
  }
}

test "a touch that begins while the rings turn only tries the card, though it ends after they stop" {
  tab = open_dawn(game_a.moves()[..12])
  tab.resize(390, 844)
  for _ in 0..2 { tab.tap(gap(3, 5)) }
  tab.tap(gap(4, 1))
  expect marks(tab, "aim") == []
  land_finger(tab)
  wait(2s)
  tab.finger_up()
  expect marks(tab, "aim") == ["4/1: "] and saved_moves(tab) == game_a.moves()[..13]
}
