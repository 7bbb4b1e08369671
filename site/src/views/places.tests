// Which card is still tried after looking ahead, wherever the mouse has been meanwhile.
import test_tabs { BoundingBox, BrowserTab, css, open_tab, wait }
import ../playing { figures, gap, open_after, open_recording }
import ../rules/recordings { longer_rival, tied_rivals }

with test_tabs

fn is_card_tried(tab: BrowserTab) -> Bool { tab.count(css(".aim")) == 1 }

// "Back to now" covers the rings, so this points through it, at or beside where a card was drawn.
fn point_through_veil(
  tab: BrowserTab,
  card: BoundingBox,
  cards_right: F64 = 0.0,
  cards_down: F64 = 0.0,
) {
  veil = tab.bounding_box(css(".veil"))
  x = card.x + card.width * (0.5 + cards_right)
  y = card.y + card.height * (0.5 + cards_down)
  tab.point_at(css(".veil"), x - veil.x, y - veil.y)
}

test "back in the present, a card stays tried unless the mouse tried it and is now elsewhere" {
  set_time_limit(120s)
  aiming = each("mouse", "keys", "finger")
  (focus, key) = each(
    (css("#place-1-6"), "escape"),
    (css("#place-1-6"), "b"),
    (css(".veil"), "enter"),
    (css("#beat-1"), "enter"),
  )
  tab = open_tab("/")
  for path in ["", "title", "gap", "neighbor", "title gap"] {
    tab.hover(gap(2, 7))
    card = tab.bounding_box(css(".aim"))
    if aiming == "keys" { tab.press("right") }
    if aiming == "finger" { tab.tap(gap(2, 1)) }
    tab.press("f")
    for stop in path.words() {
      match stop {
        "title" => tab.hover(css("h1"))
        "gap" => point_through_veil(tab, card)
        else => point_through_veil(tab, card, cards_right: -1.0)
      }
    }

    expect tab.count(css(".beat.clears")) == Int(aiming == "mouse")
    tab.press_in(focus, key)
    is_on_gap = path.is_empty() or path.ends_with("gap")
    expect (path, is_card_tried(tab)) == (path, aiming != "mouse" or is_on_gap)
    tab.hover(css("h1"))
    expect (path, is_card_tried(tab)) == (path, aiming != "mouse")
  }

  expect figures(tab)[..2] == ["0", "15"]
}

test "on six rings, the mouse's gap ends where it's drawn to, in a wide window or a tall one" {
  set_time_limit(120s)
  (width, height) = each((1280, 800), (1000, 1000), (390, 844))
  tab = open_recording(longer_rival, moves_left: 0)
  tab.resize(width, height)

  // This gap is at the top, and its share of the ring is nearly six cards wide and one card deep.
  for (right, down, is_on_gap) in [
    (0.0, -0.4, true), (0.0, -0.6, false), (0.0, 0.4, true), (0.0, 0.6, false),
    (2.6, 0.5, true), (3.0, 0.7, false), (-2.6, 0.5, true), (-3.0, 0.7, false),
  ] {
    tab.hover(gap(6, 1))
    card = tab.bounding_box(css(".aim"))
    tab.press("f")
    point_through_veil(tab, card, cards_right: right, cards_down: down)
    tab.press("escape")
    expect (right, down, is_card_tried(tab)) == (right, down, is_on_gap)
  }
}

test "a card stays tried as the floor zooms back from a wider circle under a resting mouse" {
  set_time_limit(120s)
  tab = open_recording(tied_rivals, moves_left: 9)
  tab.hover(gap(2, 3))
  card = tab.bounding_box(css(".aim"))
  is_by_keys = each(false, true)
  if is_by_keys {
    for key in ["right", "left"] { tab.press(key) }
  }

  for key in ["f", "f"] { tab.press(key) }
  wait(2s)
  expect tab.count(css(".dancers")) == 5

  // This is near the gap's outer edge, so the next ring lies under it until the floor has grown.
  point_through_veil(tab, card, cards_right: 0.4)
  tab.press("escape")
  wait(2s)
  expect is_card_tried(tab)
  tab.hover(css("h1"))
  expect is_card_tried(tab) == is_by_keys
}

test "a double click on Back to now places nothing, though the tried card's gap lies under it" {
  tab = open_tab("/")
  tab.hover(gap(2, 7))
  card = tab.bounding_box(css(".aim"))
  tab.press("f")
  point_through_veil(tab, card)
  tab.double_click(css(".veil"))
  expect is_card_tried(tab) and figures(tab)[..2] == ["0", "15"]
}

test "a card is let go if the mouse leaves before its gap has zoomed back under it" {
  tab = open_after(7)
  tab.hover(gap(2, 4))
  for key in ["f", "f"] { tab.press(key) }
  wait(2s)
  expect tab.count(css(".dancers")) == 4
  tab.press("escape")
  expect is_card_tried(tab)
  tab.hover(css("h1"))
  expect not is_card_tried(tab)
}
