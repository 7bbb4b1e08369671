// Rare beats, from real games. Each is checked as it's previewed, as it leaves, and afterward.
import test_tabs { css, wait }
import ../helpers { beams, drawn_rings, figures, gap, marks, open_endless, says }
import ../rules/recordings { four_at_once, longer_rival, run_of_six, tied_rivals }

with test_tabs

test "of two equal runs that share a card, only the one nearer the lamp is marked, and leaves" {
  tab = open_endless(tied_rivals.without_last(1))

  // The 2 at 46 and the 1 at 51 would make 3-2-1 with the 3 at 32.
  expect marks(tab, "countdown") == ["13: 1", "16: 1", "21: 1", "25: 1", "32: 1", "35: 1"]
  expect tab.texts(css("#beat-1")) == ["1 1 2 3 7 6 5 +120 29 gaps"]
  tab.click(css("#beat-1"))
  expect drawn_rings(tab) == ["...12.7", ".7.2..6", "...3..5", "...21..", "...1..."]
  expect beams(tab) == ["1-3/4", "1-3/7"]
  tab.click("Back to now")

  tab.click(gap("41"))
  expect beams(tab) == ["1-3/4", "1-3/7"]
  expect tab.texts(css(".leaving")).sorted() == ["1", "2", "3", "5", "6", "7"]
  wait(2s)
  expect drawn_rings(tab) == ["....2..", ".7.....", ".......", "...215.", "...1..."]
  expect says(tab) == "Cleared 1-2-3 and 7-6-5 for 120 points."
  expect figures(tab) == ["610", "29", "13", "in 7 runs"]
}

test "a card that lengthens the outer of two rivals wins it the shared card" {
  tab = open_endless(longer_rival.without_last(1))
  expect marks(tab, "countdown") == ["16: 1", "21: 1", "35: 1"]
  expect tab.texts(css("#beat-1")) == ["1 6 5 4 +30 18 gaps"]
  expect marks(tab, "offer").has("63: +50")

  tab.hover(gap("63"))
  expect marks(tab, "countdown") == ["35: 1", "42: 1", "54: 1", "63: 1"]
  expect tab.texts(css("#beat-1")) == ["1 4 5 6 7 +80 19 gaps"]
  expect says(tab) == "Here it makes 4-5-6-7 on this beat." and beams(tab) == ["3-6/7"]

  tab.click(gap("63"))
  expect tab.texts(css(".leaving")) == ["4", "5", "6", "7"] and beams(tab) == ["3-6/7"]
  wait(2s)
  expect drawn_rings(tab) == ["1276.76", "72..255", ".7771..", ".216...", "7.7.71.", "..6...."]
  expect figures(tab) == ["1,480", "19", "21", "all open"]
}

test "two runs on one spoke both leave, and both count in the multiplier" {
  tab = open_endless(four_at_once.without_last(1))
  expect figures(tab) == ["830", "14", "20", "all open"]
  expect tab.texts(css("#beat-1 .line")) == ["1 2 3", "7 6 5", "4 3 2", "1 2 3"]
  expect tab.texts(css("#beat-1 .outcome")) == ["+480 25 gaps"]
  tab.click(gap("21"))
  expect beams(tab) == ["1-3/1", "4-6/1", "4-6/2", "4-6/5"]
  expect tab.texts(css(".points")) == ["+480"] and tab.count(css(".leaving")) == 12
  wait(2s)
  expect figures(tab) == ["1,310", "25", "24", "all open"]
}

test "a run of six leaves from the lamp to the rim" {
  tab = open_endless(run_of_six.without_last(1))
  expect tab.texts(css("#beat-1")) == ["1 2 3 4 5 6 +150 27 gaps"]
  tab.click(gap("61"))
  expect tab.texts(css(".leaving")).join("") == "234567" and beams(tab) == ["1-6/5"]
  wait(2s)
  expect says(tab) == "Cleared 2-3-4-5-6-7 for 240 points."
  expect figures(tab) == ["1,030", "28", "22", "all open"]
}
