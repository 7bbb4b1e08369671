import json
import test_tabs { BoundingBox, BrowserTab, css, open_tab, wait }
import ./helpers {
  button_at, figure, gap, has_save, marks, open_endless, open_until_dawn, pictured, play_endless,
  stored_save,
}
import ./rules/recordings { game_a, good_game, longer_rival, moves_of, tied_rivals }
import ./saves { Saved }

with test_tabs

fn saved_moves(tab: BrowserTab) -> List<Place> { json.decode<Saved>(stored_save(tab)).moves }

// This point is just inside gap 41 of four rings, and in gap 31 of three.
fn land_finger(tab: BrowserTab) { tab.finger_down(css("#floor"), 0.0, -380.0) }

type Meanwhile =
  | ring_closes
  | window_narrows
  | mouse_tries_it
  | mouse_tries_another
  | mouse_clicks_elsewhere
  | other_tab_changes_card

// Whatever happens while a finger is down, its tap places only the card that was being tried, in
// the gap where it was being tried, when it landed.
test "a tap places only what was being tried when the finger landed, whatever happens meanwhile" {
  set_time_limit(120s)
  meanwhile = Meanwhile.all[each(0..Meanwhile.all.size)]
  for tried in ["41", "31"] {
    tab = open_until_dawn(game_a.first(13))
    tab.resize(390, 844)
    other = open_tab("/")
    tab.tap(gap(tried))
    land_finger(tab)
    match meanwhile {
      :ring_closes => tab.press("u")
      :window_narrows => tab.resize(320, 844)
      :mouse_tries_it => tab.hover(gap("41"))
      :mouse_tries_another => tab.hover(gap("44"))
      :mouse_clicks_elsewhere => tab.click(css("h1"))
      :other_tab_changes_card => {
        other.click(gap("44"))
        tab.hover(gap("41"))
      }
    }

    before = saved_moves(tab)
    tab.finger_up()
    after = saved_moves(tab)
    expect after == before or after == game_a.first(13).then(tried).moves
    for opened in [tab, other] { opened.close() }
  }
}

test "a touch that begins while the rings turn only tries the card, though it ends after they stop" {
  tab = open_until_dawn(game_a.first(12))
  tab.resize(390, 844)
  for _ in 0..2 { tab.tap(gap("35")) }
  tab.tap(gap("41"))
  expect marks(tab, "aim") == []
  land_finger(tab)
  wait(2s)
  tab.finger_up()
  expect marks(tab, "aim") == ["41: "] and saved_moves(tab) == game_a.moves[..13]
}

test "Enter places the card where the mouse has tried it, and not where the focus is" {
  tab = open_tab("/")
  tab.press("right")
  expect marks(tab, "aim") == ["11: "] and tab.is_focused(gap("11"))
  expect pictured(tab, ".current") == "2 of leaves"
  tab.hover(gap("27"))
  expect marks(tab, "aim") == ["27: "]
  tab.press("enter")
  expect figure(tab, :score) == "30" and figure(tab, :gaps) == "17"
  expect saved_moves(tab) == moves_of("27")
}

test "one tap places a card that the keys have tried there" {
  tab = open_tab("/")
  tab.press("right")
  tab.tap(gap("11"))
  expect figure(tab, :score) == "0" and figure(tab, :gaps) == "14"
  expect figure(tab, :to_place) == "83"
}

test "a tap on a card lets go of the one that's tried, so the next tap only tries it again" {
  tab = open_tab("/")
  for target in [gap("27"), "Ring 1, spoke 2: 1 of moons"] { tab.tap(target) }
  expect marks(tab, "aim") == []
  tab.tap(gap("27"))
  expect marks(tab, "aim") == ["27: "] and figure(tab, :score) == "0" and figure(tab, :gaps) == "15"
  expect not has_save(tab)
}

// Which card is still tried after looking ahead, wherever the mouse has been meanwhile.

fn is_card_tried(tab: BrowserTab) -> Bool { tab.count(css(".aim")) == 1 }

// "Back to now" covers the rings, so this points through it, at or beside where a card was drawn.
fn point_through_veil(
  tab: BrowserTab,
  card: BoundingBox,
  cards_right: F64 = 0.0,
  cards_down: F64 = 0.0,
) {
  veil = tab.bounding_box(css(".veil"))
  x = card.x + card.width * (0.5 + cards_right)
  y = card.y + card.height * (0.5 + cards_down)
  tab.point_at(css(".veil"), x - veil.x, y - veil.y)
}

test "back in the present, a card stays tried unless the mouse tried it and is now elsewhere" {
  set_time_limit(120s)
  aiming = each("mouse", "keys", "finger")
  (focus, key) = each(
    (button_at("27"), "escape"),
    (button_at("27"), "b"),
    (css(".veil"), "enter"),
    (css("#beat-1"), "enter"),
  )
  tab = open_tab("/")
  for path in ["", "title", "gap", "neighbor", "title gap"] {
    tab.hover(gap("27"))
    card = tab.bounding_box(css(".aim"))
    if aiming == "keys" { tab.press("right") }
    if aiming == "finger" { tab.tap(gap("21")) }
    tab.press("f")
    for stop in path.words() {
      match stop {
        "title" => tab.hover(css("h1"))
        "gap" => point_through_veil(tab, card)
        else => point_through_veil(tab, card, cards_right: -1.0)
      }
    }

    expect tab.count(css(".beat.clears")) == Int(aiming == "mouse")
    tab.press_in(focus, key)
    is_on_gap = path.is_empty() or path.ends_with("gap")
    expect (path, is_card_tried(tab)) == (path, aiming != "mouse" or is_on_gap)
    tab.hover(css("h1"))
    expect (path, is_card_tried(tab)) == (path, aiming != "mouse")
  }

  expect figure(tab, :score) == "0" and figure(tab, :gaps) == "15"
}

test "on six rings, the mouse's gap ends where it's drawn to, in a wide window or a tall one" {
  set_time_limit(120s)
  (width, height) = each((1280, 800), (1000, 1000), (390, 844))
  tab = open_endless(longer_rival)
  tab.resize(width, height)

  // This gap is at the top, and its share of the ring is nearly six cards wide and one card deep.
  for (right, down, is_on_gap) in [
    (0.0, -0.4, true), (0.0, -0.6, false), (0.0, 0.4, true), (0.0, 0.6, false),
    (2.6, 0.5, true), (3.0, 0.7, false), (-2.6, 0.5, true), (-3.0, 0.7, false),
  ] {
    tab.hover(gap("61"))
    card = tab.bounding_box(css(".aim"))
    tab.press("f")
    point_through_veil(tab, card, cards_right: right, cards_down: down)
    tab.press("escape")
    expect (right, down, is_card_tried(tab)) == (right, down, is_on_gap)
  }
}

test "a card stays tried as the floor zooms back from a wider circle under a resting mouse" {
  set_time_limit(120s)
  tab = open_endless(tied_rivals.without_last(9))
  tab.hover(gap("23"))
  card = tab.bounding_box(css(".aim"))
  is_by_keys = each(false, true)
  if is_by_keys {
    for key in ["right", "left"] { tab.press(key) }
  }

  for key in ["f", "f"] { tab.press(key) }
  wait(2s)
  expect tab.count(css(".dancers")) == 5

  // This is near the gap's outer edge, so the next ring lies under it until the floor has grown.
  point_through_veil(tab, card, cards_right: 0.4)
  tab.press("escape")
  wait(2s)
  expect is_card_tried(tab)
  tab.hover(css("h1"))
  expect is_card_tried(tab) == is_by_keys
}

test "a double click on Back to now places nothing, though the tried card's gap lies under it" {
  tab = open_tab("/")
  tab.hover(gap("27"))
  card = tab.bounding_box(css(".aim"))
  tab.press("f")
  point_through_veil(tab, card)
  tab.double_click(css(".veil"))
  expect is_card_tried(tab) and figure(tab, :score) == "0" and figure(tab, :gaps) == "15"
}

test "a card is let go if the mouse leaves before its gap has zoomed back under it" {
  tab = play_endless(good_game.first(7))
  tab.hover(gap("24"))
  for key in ["f", "f"] { tab.press(key) }
  wait(2s)
  expect tab.count(css(".dancers")) == 4
  tab.press("escape")
  expect is_card_tried(tab)
  tab.hover(css("h1"))
  expect not is_card_tried(tab)
}
