// These tests need a real layout, so they run in Chromium.
import test_tabs { css, open_tab }
import ../playing { gap, open_after }

with test_tabs

test "a card is drawn at the place that its button names, after the rings have turned" {
  tab = open_after(8)
  tab.reload()

  // The only 5 is on the first ring, and the only 7 is on the second.
  for (rank, label) in [
    ("5", "Ring 1, spoke 5: 5 of flames"),
    ("7", "Ring 2, spoke 1: 7 of flames"),
  ] {
    card = tab.bounding_box(css("#floor .face", text: rank))
    place = tab.bounding_box(label)
    expect place.x < card.x + card.width / 2.0 < place.x + place.width
    expect place.y < card.y + card.height / 2.0 < place.y + place.height
  }
}

test "the whole floor and the hand fit the window" {
  set_time_limit(120s)
  (width, height) = each((320, 640), (390, 780), (844, 390), (820, 1180), (1280, 720))
  tab = open_after(13)
  tab.resize(width, height)
  tab.hover(gap(1, 4))
  expect not tab.overflows_horizontally(css("html"))
  for box in tab.bounding_boxes(css("#floor, .hand, .tally, .tools")) {
    expect box.x >= 0.0 and box.x + box.width <= F64(width) and box.y + box.height <= F64(height)
  }
}

test "random clicks and keys don't break the page" {
  set_time_limit(120s)
  open_tab("/").run_random_steps(60)
}
