// Whatever happens while a finger is down, its tap places only the card that was being tried, in
// the gap where it was being tried, when it landed.
import json
import test_tabs { BrowserTab, css, open_tab, wait }
import ./playing { figures, gap, marks, open_dawn, pictured, stock_figures, stored_save }
import ./rules/recordings { game_a, moves_of }
import ./rules/run { Place }
import ./saves { Saved }

with test_tabs

fn saved_moves(tab: BrowserTab) -> List<Place> {
  json.decode<Saved>(stored_save(tab) else panic("nothing was saved")).moves
}

// This point is just inside gap 4/1 of four rings, and in gap 3/1 of three.
fn land_finger(tab: BrowserTab) { tab.finger_down(css("#floor"), 0.0, -380.0) }

type Meanwhile =
  | ring_closes
  | window_narrows
  | mouse_tries_it
  | mouse_tries_another
  | mouse_clicks_elsewhere
  | other_tab_changes_card

test "a tap places only what was being tried when the finger landed, whatever happens meanwhile" {
  set_time_limit(120s)
  meanwhile = Meanwhile.all[each(0..Meanwhile.all.size)]
  for tried in moves_of("41 31") {
    tab = open_dawn(game_a.moves()[..13])
    tab.resize(390, 844)
    other = open_tab("/")
    tab.tap(gap(tried.ring + 1, tried.spoke + 1))
    land_finger(tab)
    match meanwhile {
      :ring_closes => tab.press("u")
      :window_narrows => tab.resize(320, 844)
      :mouse_tries_it => tab.hover(gap(4, 1))
      :mouse_tries_another => tab.hover(gap(4, 4))
      :mouse_clicks_elsewhere => tab.click(css("h1"))
      :other_tab_changes_card => {
        other.click(gap(4, 4))
        tab.hover(gap(4, 1))
      }
    }

    before = saved_moves(tab)
    tab.finger_up()
    after = saved_moves(tab)
    expect after == before or after == game_a.moves()[..13] + [tried]
    for opened in [tab, other] { opened.close() }
  }
}

test "a touch that begins while the rings turn only tries the card, though it ends after they stop" {
  tab = open_dawn(game_a.moves()[..12])
  tab.resize(390, 844)
  for _ in 0..2 { tab.tap(gap(3, 5)) }
  tab.tap(gap(4, 1))
  expect marks(tab, "aim") == []
  land_finger(tab)
  wait(2s)
  tab.finger_up()
  expect marks(tab, "aim") == ["4/1: "] and saved_moves(tab) == game_a.moves()[..13]
}

test "Enter places the card where the mouse has tried it, and not where the focus is" {
  tab = open_tab("/")
  tab.press("right")
  expect marks(tab, "aim") == ["1/1: "] and tab.is_focused(gap(1, 1))
  expect pictured(tab, ".current") == "2 of leaves"
  tab.hover(gap(2, 7))
  expect marks(tab, "aim") == ["2/7: "]
  tab.press("enter")
  expect figures(tab)[..2] == ["30", "17"] and saved_moves(tab) == moves_of("27")
}

test "one tap places a card that the keys have tried there" {
  tab = open_tab("/")
  tab.press("right")
  tab.tap(gap(1, 1))
  expect figures(tab)[..2] == ["0", "14"] and stock_figures(tab)[0] == "83"
}

test "a tap on a card lets go of the one that's tried, so the next tap only tries it again" {
  tab = open_tab("/")
  for target in [gap(2, 7), "Ring 1, spoke 2: 1 of moons"] { tab.tap(target) }
  expect marks(tab, "aim") == []
  tab.tap(gap(2, 7))
  expect marks(tab, "aim") == ["2/7: "] and figures(tab)[..2] == ["0", "15"]
  expect stored_save(tab) is none
}
