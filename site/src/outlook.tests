import test_tabs { css, open_tab, wait }
import ./helpers { drawn_rings, figure, figures, gap, marks, place_card, play_endless, says }
import ./rules/recordings { careless_game, good_game }

with test_tabs

test "hovering over a gap tries the card there, until the pointer leaves" {
  tab = play_endless(good_game.first(2))
  tab.hover(gap("15"))
  expect drawn_rings(tab) == ["...17..", ".61....", "..5.3.."]
  expect tab.texts(css(".beat"))[..3] == ["1 15 gaps", "2 7 6 5 +30 17 gaps", "3 16 gaps"]
  expect says(tab) == "Here it makes 7-6-5 in 2 beats."

  tab.hover(css("h1"))
  expect drawn_rings(tab) == ["...1...", ".61....", "..5.3.."]
  expect tab.texts(css(".beat"))[..3] == ["1 15 gaps", "2 14 gaps", "3 13 gaps"]
  expect says(tab)
    == "Place the 7 of lotuses in a gap. To start a run, put it one ring away from the rank above or below."
}

test "a previewed run comes nearer, and then leaves for the points that were shown" {
  tab = play_endless(good_game.first(3))
  expect tab.texts(css(".beat.clears")) == ["1 7 6 5 +30 17 gaps"]
  place_card(tab, "31")
  expect says(tab) == "Cleared 7-6-5 for 30 points."
  expect figures(tab) == ["60", "17", "2", "in 1 run"]
}

test "the preview warns of a run that the gaps won't last for" {
  tab = play_endless(careless_game.first(16))
  tab.hover(gap("32"))
  expect tab.texts(css(".beat"))[3..] == ["4 1 gap", "5 0 gaps", "6", "7 5 6 7 too late"]
  expect says(tab) == "Here it makes a one-suit 5-6-7 in 7 beats, but the gaps may run out first."
}

test "the preview warns of the move that ends the game" {
  tab = play_endless(careless_game.first(20))
  tab.hover(gap("34"))
  expect says(tab) == "This fills the last gap, and ends the game."
}

test "a finger tries the card with one tap, and places it with a second on the same gap" {
  tab = open_tab("/")
  tab.tap(gap("31"))
  expect says(tab) == "Here it joins no run yet."
  tab.tap(gap("27"))
  expect says(tab) == "Here it makes 3-2-1 on this beat."
  expect figure(tab, :score) == "0" and figure(tab, :gaps) == "15"
  tab.tap(gap("27"))
  wait(2s)
  expect figure(tab, :score) == "30" and figure(tab, :gaps) == "17"
}

test "choosing a beat turns the rings to it, and going back changes nothing" {
  tab = play_endless(good_game.first(3))
  tab.click(css("#beat-1"))
  expect drawn_rings(tab) == [".....17", "1.....6", ".3....5"]
  expect says(tab) == "In 1 beat: 7-6-5." and tab.count(css(".beam")) == 1

  tab.click(css("#beat-3"))
  expect drawn_rings(tab) == ["1......", ".....1.", ".....3."]
  expect says(tab) == "In 3 beats: no run." and tab.count(css(".beam, .hints")) == 0

  tab.click(each("Back to now", css("#beat-3")))
  expect drawn_rings(tab) == ["....17.", "61.....", "....5.3"]
  expect figures(tab) == ["30", "15", "1", "in 2 runs"]
}

test "a card that's being tried turns with the rest, and isn't placed" {
  tab = open_tab("/")
  tab.tap(gap("27"))
  tab.tap(css("#beat-1"))
  expect drawn_rings(tab) == ["..1..3.", "..61.2.", "5....1."]
  tab.tap("Back to now")
  expect says(tab) == "Here it makes 3-2-1 on this beat." and figure(tab, :score) == "0"
}

test "a card that the mouse tried is let go if the mouse left while a coming beat was shown" {
  tab = open_tab("/")
  tab.hover(gap("27"))
  tab.press("f")
  if each("escape", "click") == "escape" {
    tab.hover(css("h1"))
    tab.press("escape")
  } else {
    tab.click("Back to now")
    tab.hover(css("h1"))
  }

  // The style sheet writes "no run" on each beat that's neither of these.
  expect tab.count(css(".beat:not(.clears, .late)")) == 7
  expect marks(tab, "aim") == [] and marks(tab, "offer") == ["27: +30"]
}

test "a card that a finger tried is placed by one more tap after Back to now" {
  tab = open_tab("/")
  for target in [gap("27"), css("#beat-2"), "Back to now"] { tab.tap(target) }
  expect marks(tab, "aim") == ["27: "] and figure(tab, :score) == "0" and figure(tab, :gaps) == "15"
  tab.tap(gap("27"))
  expect figure(tab, :score) == "30" and figure(tab, :gaps) == "17"
}
