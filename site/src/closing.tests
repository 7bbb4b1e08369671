// Until dawn's last card, and the closing beats that follow it.
import test_tabs { BrowserTab, css, open_blank_tab, open_tab, wait }
import ./helpers {
  button_at, figure, figures, gap, marks, open_until_dawn, pictured, says, stock_figures,
}
import ./rules/recordings { game_a, game_b }

with test_tabs

fn open_in_first_closing_beat() -> BrowserTab {
  tab = open_until_dawn(game_a)
  tab.click(gap("54"))
  wait(1s)
  expect says(tab) == "Closing beat 1 of 6."
  tab
}

test "trying the last card shows the rest of the game, and then just that happens, beat by beat" {
  tab = open_until_dawn(game_a)
  tab.hover(gap("54"))
  expect tab.texts(css(".beat")) == [
    "1 22 gaps", "2 22 gaps closing", "3 3 2 1 +60 25 gaps closing",
    "4 7 6 5 4 +80 29 gaps closing", "5 29 gaps closing", "6 29 gaps closing",
    "7 7 6 5 +30 32 gaps closing",
  ]
  expect says(tab).ends_with(". 10 cards would be left, and the game would come out.")

  tab.click(gap("54"))
  wait(100ms)
  for beat, (sentence, score, gaps) in [
    ("The last card is placed.", "1,330", "22"),
    ("Closing beat 1 of 6.", "1,330", "22"),
    ("Closing beat 2 of 6. Cleared a one-suit 3-2-1 for 60 points.", "1,390", "25"),
    ("Closing beat 3 of 6. Cleared 7-6-5-4 for 80 points.", "1,470", "29"),
    ("Closing beat 4 of 6.", "1,470", "29"),
    ("Closing beat 5 of 6.", "1,470", "29"),
    ("Closing beat 6 of 6. Cleared 7-6-5 for 30 points.", "1,500", "32"),
  ] {
    expect says(tab) == sentence and figure(tab, :score) == score and figure(tab, :gaps) == gaps
    expect tab.count(css(".closing")) == 6 - beat and tab.count(css(".ending, .hand svg")) == 0
    wait(if sentence.contains("Cleared") { 1500ms } else { 900ms })
  }

  expect tab.is_visible(css(".ending")) and not tab.is_visible("Skip to the ending")
  expect figures(tab) == ["1,500", "32", "24", "all open"] and stock_figures(tab) == ["0", "10"]
}

test "only the last card's sentence gives a result, which may be a loss" {
  tab = open_until_dawn(game_a)
  tab.hover(gap("12"))
  expect says(tab).ends_with(". 11 cards would be left, and the game would be lost.")
  tab.click("Undo")
  tab.hover(gap("25"))
  expect says(tab).starts_with("Here it") and not says(tab).contains("would")
}

test "skipping, reloading and another tab all give the ending at once" {
  set_time_limit(120s)
  var tab = open_in_first_closing_beat()
  match each("click", "tap", "enter", "reload", "other") {
    "click" => tab.click("Skip to the ending")
    "tap" => tab.tap("Skip to the ending")
    "enter" => tab.press_in("Skip to the ending", "enter")
    "reload" => tab.reload()
    else => tab = open_tab("/")
  }

  expect tab.is_visible(css(".ending"))
  expect figures(tab) == ["1,500", "32", "24", "all open"] and stock_figures(tab) == ["0", "10"]
}

test "one Undo takes back the last card and its closing beats, but not the best score" {
  set_time_limit(120s)
  tab = open_in_first_closing_beat()
  wait(each(0s, 3s, 10s))
  undoing = if each(false, true) { open_tab("/") } else { tab }
  undoing.click("Undo")
  for _ in 0..2 {
    expect figure(tab, :score) == "1,330" and stock_figures(tab) == ["1", "19"]
    expect pictured(tab, ".current") == "5 of lotuses" and figure(tab, :best) == "1,500"
    wait(10s)
  }

  tab.click(gap("54"))
  expect says(tab) == "The last card is placed."
}

test "no pointer or key tries a card, places one or cuts the closing beats short" {
  set_time_limit(120s)
  tab = open_in_first_closing_beat()
  wait(each(0s, 10s))
  shown = tab.screen()
  tab.hover(button_at("61"))
  for spoke in 1..=7 { tab.click(button_at("6{spoke}")) }
  for key in ["right", "left", "up", "down", "enter", "space", "f", "b", "escape"] {
    tab.press(key)
    expect tab.screen() == shown and marks(tab, "aim") == []
  }

  expect tab.is_disabled(css("#beat-1"))
}

test "a new game stops the closing beats" {
  tab = open_in_first_closing_beat()
  for button in ["New game", "This deal again", "Deal"] { tab.click(button) }
  wait(10s)
  expect figure(tab, :score) == "0" and figure(tab, :gaps) == "15" and figure(tab, :best) == "1,500"
}

test "a last card that fills the last gap gets the warning, and no closing beats" {
  tab = open_until_dawn(game_b.then("53"))
  tab.hover(gap("53"))
  expect says(tab) == "This fills the last gap, and ends the game."
  expect tab.texts(css("#beat-3")) == ["3 4 5 6 too late"] and tab.count(css(".closing")) == 0
  tab.click(gap("53"))
  expect not tab.is_visible("Skip to the ending")
  wait(600ms)
  expect tab.has_text(css(".ending"), "740 points") and stock_figures(tab) == ["0", "35"]
}

test "a closing beat opens a ring, as the preview showed" {
  tab = open_until_dawn(game_b.then("57"))
  tab.hover(gap("43"))
  expect tab.texts(css(".beat small")) == [3, 3, 13, 13, 13, 13, 13].map(gaps => "{gaps} gaps")
  tab.click(gap("43"))
  wait(1s)
  expect tab.count(css(".dancers")) == 5
  wait(1s)
  expect tab.count(css(".dancers")) == 6
  expect says(tab)
    == "Closing beat 2 of 6. Cleared a one-suit 4-5-6 for 60 points. A wider ring opens!"
  wait(10s)
  expect says(tab) == "Dawn finds 29 cards on the rings, so the game is lost."
  expect figure(tab, :score) == "830"
}

test "the last card's sentence stays in the window, on a phone that's upright or on its side" {
  set_time_limit(120s)
  open_until_dawn(game_a).close()
  tab = open_blank_tab()
  tab.add_touch_screen()
  tab.visit("/")
  tab.tap(gap("54"))
  for (width, height) in [(320, 640), (390, 844), (640, 360), (844, 390)] {
    tab.resize(width, height)
    box = tab.bounding_box(css(".commentary.aiming"))
    expect box.y + box.height <= F64(height) and not tab.overflows_horizontally(css("html"))
  }
}
