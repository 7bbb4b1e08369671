import test_tabs { css, open_tab, wait }
import ../helpers { drawn_rings, figure, figures, play_endless, says }
import ../rules/recordings { careless_game, good_game }

with test_tabs

const field = css("dialog input[inputmode]")

test "a new game starts afresh, and keeps the best score" {
  set_time_limit(120s)
  tab = play_endless(good_game.first(4))
  tab.click(css("#beat-2"))
  tab.click("New game")
  expect tab.is_visible("This replaces the game that you're playing.")
  tab.type(field, "42")
  tab.click("Deal")
  expect figures(tab) == ["0", "15", "0", "in 3 runs"]
  expect figure(tab, :best) == "60" and tab.texts(css(".deal")) == ["Deal 42"]
  expect says(tab).starts_with("Place the") and tab.is_disabled("Undo")
}

test "New game offers both games, with the current one chosen" {
  tab = open_tab("/")
  for (current, other) in [("Until dawn", "Endless"), ("Endless", "Until dawn")] {
    for button in ["Cancel", "Deal"] {
      expect tab.texts(css(".mode")) == [current]
      tab.click("New game")
      expect tab.is_checked(current) and not tab.is_checked(other)
      tab.click(other)
      tab.click(button)
    }

    expect tab.is_visible(css(".stock")) == (other == "Until dawn")
    tab.reload()
    expect tab.texts(css(".mode")) == [other]
  }
}

test "a number that isn't a deal can't be played, and Cancel keeps the game" {
  set_time_limit(120s)
  tab = play_endless(good_game.first(1))
  tab.click("New game")
  tab.type(field, each("", "0", "1000000", "seven"))
  expect tab.is_disabled("Deal")
  tab.click("Cancel")
  expect figure(tab, :score) == "30" and not tab.is_visible("Cancel")
}

test "Enter, pressed twice on New game, keeps the game that's being played" {
  tab = play_endless(good_game.first(4))
  tab.press_in("New game", "enter")
  tab.press("enter")
  expect figures(tab) == ["60", "17", "2", "in 1 run"]
}

test "Deal has the focus unless a game is under way, and then it's one Tab further" {
  set_time_limit(120s)
  (beats, keys) = each((21, "enter"), (20, "tab enter"))
  tab = play_endless(careless_game.first(beats))
  tab.press_in("New game", "enter")
  for key in keys.words() { tab.press(key) }
  expect figures(tab) == ["0", "15", "0", "in 3 runs"]
}

test "a finished deal can be played again" {
  set_time_limit(120s)
  tab = play_endless(careless_game)
  tab.click("Play again")
  expect not tab.is_visible("This replaces the game that you're playing.")
  tab.click("This deal again")
  tab.click("Deal")
  expect drawn_rings(tab) == [".1..3..", "...61..", "...1.5."]
}

test "today's deal lasts for the day" {
  tab = open_tab("/")
  var numbers = List<Text>()
  for pause in [1s, 1s, 24h] {
    wait(pause)
    tab.click("New game")
    tab.click("Today's deal")
    numbers.push(tab.value(field))
    tab.press("escape")
  }

  expect numbers[0] == numbers[1] and numbers[1] != numbers[2]
}

expect deal_for(time.Date { year: 2027, month: 11, day: 28 }) == 271128
