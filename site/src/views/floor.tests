// These tests need a real layout, so they run in Chromium.
import math
import test_tabs { css, open_tab }
import ../helpers { gap, open_endless, open_until_dawn, play_endless, store_save, stored_save }
import ../rules/recordings { game_a, good_game, longer_rival, tied_rivals }

with test_tabs

test "a card is drawn at the place that its button names, after the rings have turned" {
  tab = play_endless(good_game.first(8))
  tab.reload()

  // The only 5 is on the first ring, and the only 7 is on the second.
  for (rank, label) in [
    ("5", "Ring 1, spoke 5: 5 of flames"),
    ("7", "Ring 2, spoke 1: 7 of flames"),
  ] {
    card = tab.bounding_box(css("#floor .face", text: rank))
    place = tab.bounding_box(label)
    expect place.x < card.x + card.width / 2.0 < place.x + place.width
    expect place.y < card.y + card.height / 2.0 < place.y + place.height
  }
}

test "on six rings, each card is drawn on its own ring and spoke, and all fit a small phone" {
  tab = open_endless(longer_rival)
  tab.resize(320, 640)
  tab.reload()
  floor = tab.bounding_box(css("#floor"))
  var rows = List.filled(6, List.filled(7, Text(".")))
  ranks = tab.texts(css("#floor .face"))
  for i, box in tab.bounding_boxes(css("#floor .face .paper")) {
    expect box.x >= floor.x and box.x + box.width <= floor.x + floor.width
    expect box.y >= floor.y and box.y + box.height <= floor.y + floor.height
    right = box.x + box.width / 2.0 - (floor.x + floor.width / 2.0)
    up = floor.y + floor.height / 2.0 - (box.y + box.height / 2.0)

    // The floor's edge is 563 units from the lamp, and the rings are 78 apart, from 104 outward.
    radius = (right * right + up * up).sqrt() * 563.0 / (min(floor.width, floor.height) / 2.0)
    ring = ((radius - 104.0) / 78.0).round().to_int() else panic("it's off the floor")
    steps = (right.atan2(up) * 7.0 / math.tau).round().to_int() else panic("it has no angle")
    rows[ring][steps.floor_mod(7)] = ranks[i]
  }

  expect rows.map(row => row.join(""))
    == ["1276.76", "72..255", ".7771..", ".216...", "7.7.71.", "..6...."]
}

test "the whole floor and the hand fit the window" {
  set_time_limit(120s)
  (width, height) = each((320, 640), (390, 780), (844, 390), (820, 1180), (1280, 720))
  tab = play_endless(good_game.first(13))
  tab.resize(width, height)
  tab.hover(gap("14"))
  expect not tab.overflows_horizontally(css("html"))
  for box in tab.bounding_boxes(css("#floor, .hand, .tally, .tools")) {
    expect box.x >= 0.0 and box.x + box.width <= F64(width) and box.y + box.height <= F64(height)
  }
}

test "the widest figures fit the window, clear of the cards in hand" {
  set_time_limit(120s)

  // One has ten runs to go to the next ring, and the other has a score in the thousands.
  (recording, moves_left) = each((tied_rivals, 8), (longer_rival, 0))
  tab = open_endless(recording.without_last(moves_left))
  save = stored_save(tab)
  store_save(tab, save.replace(`"deal"`, `"best_score":88880,"deal"`))
  for (width, height) in [(320, 640), (360, 740), (640, 360), (820, 1180), (960, 544)] {
    tab.resize(width, height)
    for box in tab.bounding_boxes(css(".tally dd")) {
      expect box.x >= 0.0 and box.x + box.width <= F64(width) and box.y + box.height <= F64(height)
      for card in tab.bounding_boxes(css(".hand svg")) {
        expect card.width >= 18.0
        expect card.x + card.width <= box.x or card.y + card.height <= box.y
      }
    }
  }
}

test "Until dawn's figures fit the window, cover nothing, and leave the rings their size" {
  set_time_limit(120s)
  tab = open_until_dawn(game_a.then("53"))

  // That leaves a record, and a full hand.
  for _ in 0..4 { tab.click("Undo") }

  // The last figure is how wide the rings were before there were two games.
  for (width, height, rings) in [
    (320, 640, 320), (390, 844, 390), (640, 360, 232), (844, 390, 334), (960, 544, 368),
    (1280, 736, 656), (1280, 800, 688),
  ] {
    tab.resize(width, height)
    floor = tab.bounding_box(css("#floor"))
    expect min(floor.width, floor.height) == F64(rings)
    boxes =
      tab.bounding_boxes(css("#floor, .subtitle, .hand h2, .hand svg, .player dt, .player dd"))
    for box in boxes {
      expect box.x >= 0.0 and box.x + box.width <= F64(width) and box.y + box.height <= F64(height)
      expect (width, boxes.filter(other => other.overlaps(box))) == (width, [box])
    }
  }
}

test "random clicks and keys don't break the page" {
  set_time_limit(120s)
  open_tab("/").run_random_steps(60)
}
