import test_tabs { css, open_tab, wait }
import ./helpers { figure, figures, gap, marks, play_endless, says }
import ./rules/recordings { careless_game, good_game }

with test_tabs

test "the arrows go from gap to gap, over cards, and stop at the edges" {
  tab = open_tab("/")
  for (key, aim) in [
    ("down", "11"), ("down", "11"), ("right", "13"), ("right", "14"), ("up", "23"),
    ("up", "33"), ("up", "33"), ("left", "32"), ("left", "31"), ("left", "37"),
    ("down", "27"),
  ] {
    tab.press(key)
    expect marks(tab, "aim") == ["{aim}: "]
  }

  expect tab.is_focused(gap("27"))
  tab.press(each("enter", "space"))
  wait(2s)
  expect figure(tab, :score) == "30"
  tab.press("u")
  expect figure(tab, :score) == "0"
}

test "a key places nothing unless a card is seen in a gap, and in the present" {
  tab = open_tab("/")
  for key in ["up", "escape", "enter", "up", "f", "enter"] { tab.press(key) }
  expect figure(tab, :gaps) == "15"
  for key in ["escape", "enter"] { tab.press(key) }
  expect figure(tab, :gaps) == "14"
}

test "F and B look through the seven beats, and no further" {
  tab = play_endless(good_game.first(3))
  for _ in 0..9 { tab.press("f") }
  expect says(tab) == "In 7 beats: no run."
  for _ in 0..9 { tab.press("b") }
  tab.press("f")
  expect says(tab) == "In 1 beat: 7-6-5."
}

test "keys don't reach the game through a dialog" {
  tab = play_endless(good_game.first(1))
  tab.click("New game")
  tab.press("u")
  tab.press("escape")
  expect figure(tab, :score) == "30"
}

test "Enter tries the card in a gap that's been tabbed to, and holding it down does no more" {
  tab = open_tab("/")
  tab.focus(gap("11"))
  tab.key_down("enter")
  tab.key_repeat("enter")
  tab.key_up("enter")
  expect marks(tab, "aim") == ["11: "] and figure(tab, :gaps) == "15"
}

test "holding U down takes back one move" {
  tab = play_endless(good_game.first(8))
  tab.key_down("u")
  for _ in 0..8 { tab.key_repeat("u") }
  tab.key_up("u")
  expect figures(tab) == ["60", "14", "2", "in 1 run"]
}

test "no key changes the game any further by being held down, wherever the focus is" {
  set_time_limit(120s)
  focus = each(gap("11"), "Undo", "New game")
  for key in commands.map(command => Text(command.keys)) + ["enter", "space"] {
    tab = play_endless(good_game.first(8))
    tab.focus(focus)
    tab.key_down(key)
    pressed = figures(tab)
    for _ in 0..2 {
      wait(2s)
      tab.key_repeat(key)
    }

    // This comes before the release, which is when Space presses a button.
    expect (key, figures(tab)) == (key, pressed)
    tab.key_up(key)
    tab.close()
  }
}

test "once the game is over, no key but U changes what's shown" {
  tab = play_endless(careless_game)
  ending = tab.screen()
  for command in commands.filter(it => it.id != :undo) {
    tab.press(command.keys)
    expect tab.screen() == ending
  }

  for key in ["u", "f"] { tab.press(key) }
  expect says(tab) == "In 1 beat: no run."
}

test "the press that chooses Back to now places nothing, and the next one places the card" {
  key = each("enter", "space")
  tab = open_tab("/")
  for step in ["right", "up", "left", "f", "tab"] { tab.press(step) }
  expect tab.is_focused("Back to now")
  tab.key_down(key)
  for _ in 0..3 {
    wait(1s)
    tab.key_repeat(key)
  }

  tab.key_up(key)
  expect marks(tab, "aim") == ["27: "] and figure(tab, :score) == "0" and figure(tab, :gaps) == "15"
  tab.press(key)
  expect figure(tab, :score) == "30" and figure(tab, :gaps) == "17"
  expect says(tab) == "Cleared 3-2-1 for 30 points."
}

test "however Back to now goes away, the game is as it was, and a key places the tried card" {
  set_time_limit(120s)
  (aiming, way_back) =
    (each("keys", "finger"), each("enter", "space", "escape", "b", "click", "tap"))
  tab = open_tab("/")
  if aiming == "keys" {
    for key in ["right", "up", "left", "f"] { tab.press(key) }
  } else {
    tab.tap(gap("27"))
    tab.tap(css("#beat-1"))
  }

  match way_back {
    "click" => tab.click("Back to now")
    "tap" => tab.tap("Back to now")
    else => tab.press_in("Back to now", way_back)
  }

  expect says(tab) == "Here it makes 3-2-1 on this beat."
  expect figure(tab, :score) == "0" and figure(tab, :gaps) == "15"
  tab.press("enter")
  expect figure(tab, :score) == "30" and figure(tab, :gaps) == "17"
}

test "Escape leaves the focus on the beat that was chosen, so that Enter looks ahead again" {
  tab = open_tab("/")
  tab.press("right")
  tab.press_in(css("#beat-2"), "enter")
  for key in ["escape", "enter"] { tab.press(key) }
  expect says(tab) == "In 2 beats: no run." and figure(tab, :gaps) == "15"
}
