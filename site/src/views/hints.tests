import test_tabs { css, open_tab }
import ../helpers { gap, marks, open_endless, place_card, play_endless }
import ../rules/recordings { careless_game, good_game, longer_rival, run_of_six }

with test_tabs

test "a gap that makes a run glows with the points that it adds" {
  // A 6-5-4 is on its way. The 7 can lengthen it from 30 points to 80, or break it up for
  // another 30.
  expect marks(play_endless(good_game.first(13)), "offer") == ["14: +50", "32: +0"]
}

test "a gap whose run would come too late says so" {
  expect marks(play_endless(careless_game.first(16)), "offer") == ["32: late", "33: +30", "37: +30"]
}

test "the cards of a coming run count down to it" {
  tab = play_endless(good_game.first(2))
  expect marks(tab, "countdown") == []
  tab.hover(gap("15"))
  expect marks(tab, "countdown") == ["15: 2", "22: 2", "33: 2"]
  place_card(tab, "15")
  expect marks(tab, "countdown") == ["16: 1", "21: 1", "35: 1"]
}

test "trails lead each card its own way round to the spoke where they'll meet" {
  tab = play_endless(good_game.first(2))
  tab.hover(gap("15"))

  // The seventh spoke is 51.4 degrees to the left of the top.
  expect tab.attribute(css(".beam"), "d") == "M -81.3 -64.8 L -203.3 -162.1"

  // Each arc ends 39 units short of that spoke. Only the second is counterclockwise, and only the
  // third is more than half a turn.
  for (start, end) in [
    ("-45.1 93.7", "0 1 -99.5 -30.3"),
    ("142.3 -113.5", "0 0 -114.7 -141.3"),
    ("253.5 57.9", "1 1 -225.4 -129.7"),
  ] {
    expect tab.count(css(".trail .dotted[d^='M {start}'][d$='{end}']")) == 1
  }
}

test "a gap that's marked for the next card glows once that card is drawn" {
  tab = play_endless(good_game.first(1))
  tab.hover(gap("33"))
  expect marks(tab, "follow-up") == ["14: 7"]
  place_card(tab, "33")
  expect marks(tab, "offer") == ["15: +30"]
}

test "the next card's mark goes if this card would take its gap" {
  tab = play_endless(good_game.first(1))
  tab.hover(gap("14"))
  expect marks(tab, "follow-up") == []
}

test "the next card's mark leaves a glow's points in sight" {
  (width, height) = each((1280, 800), (390, 844))
  tab = open_tab("/")
  tab.resize(width, height)
  place_card(tab, "21")
  tab.hover(gap("11"))
  expect marks(tab, "offer") == ["14: +30"] and marks(tab, "follow-up") == ["14: 7"]
  expect not tab.bounding_box(css(".follow-up")).overlaps(tab.bounding_box(css(".offer text")))
}

test "every mark's figure is clear of the other marks and the cards, and large enough to read" {
  set_time_limit(120s)

  // These have three to six rings, and `shared` gaps with both a glow and the next card's mark.
  (recording, moves_left, aim, shared) = each(
    (run_of_six, 76, gap("12"), 1),
    (run_of_six, 62, gap("11"), 1),
    (run_of_six, 8, gap("24"), 4),
    (longer_rival, 4, gap("11"), 1),
  )
  tab = open_endless(recording.without_last(moves_left))
  tab.tap(aim)
  glowing = marks(tab, "offer").map(mark => Text(mark.cut(':').0))
  expect marks(tab, "follow-up").count(mark => glowing.has(mark.cut(':').0)) == shared

  for (width, height) in [(1280, 800), (390, 844)] {
    tab.resize(width, height)
    figures = tab.bounding_boxes(css(".hints text, #floor .face text"))
    for figure in figures {
      expect figures.count(other => other.overlaps(figure)) == 1 and figure.height >= 7.0
    }

    // Each of the solid discs lies under its own figure, and over no other mark's.
    marked = tab.bounding_boxes(css(".hints text"))
    for disc in tab.bounding_boxes(css(".follow-up circle, .countdown .tag")) {
      expect marked.count(figure => figure.overlaps(disc)) == 1
    }
  }
}
