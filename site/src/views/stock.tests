// Until dawn, as its stock runs out.
import test_tabs { css, open_tab, wait }
import ../helpers {
  figure, gap, marks, open_endless, open_until_dawn, pictured, place_card, stock_figures, title,
}
import ../rules/recordings { game_a }

with test_tabs

test "a first visit counts the cards to place and on the rings, and a reload is still Until dawn" {
  tab = open_tab("/")
  expect stock_figures(tab) == ["84", "6"] and tab.texts(css(".goal dd")) == ["10 or fewer"]
  place_card(tab, "27")
  expect figure(tab, :score) == "30" and stock_figures(tab) == ["83", "4"]
  tab.reload()
  expect title(tab) == ["Until dawn", "Deal 1"]
  expect stock_figures(tab) == ["83", "4"]
}

test "with three cards to go, no fourth is shown or counted, and the closing beats are marked" {
  tab = open_until_dawn(game_a.first(81))
  expect stock_figures(tab) == ["3", "17"] and tab.count(css(".hand svg")) == 3
  expect [".current", ".next li:first-child", ".next li:last-child"].map(it => pictured(tab, it))
    == ["5 of leaves", "6 of lotuses", "5 of lotuses"]
  expect tab.texts(css(".beat small")) == [24, 23, 22, 22, 25, 25, 25].map(gaps => "{gaps} gaps")
  for beat in 1..=7 {
    expect tab.has_text(css("#beat-{beat}"), "closing") == (beat >= 4)
  }
}

test "the 85th card has marks in Endless, and none in Until dawn" {
  is_endless = each(false, true)
  tab = if is_endless { open_endless(game_a) } else { open_until_dawn(game_a) }
  tab.hover(gap("54"))
  expect marks(tab, "follow-up").is_empty() == not is_endless
  expect tab.count(css(".hand svg")) == if is_endless { 4 } else { 1 }
}

test "a save from before there were two games is Endless, and goes on past the 84th card" {
  tab = open_endless(game_a.then("54"))
  shown = tab.screen()
  wait(15s)
  expect tab.screen() == shown
  expect tab.texts(css(".mode")) == ["Endless"]
  expect figure(tab, :score) == "1,330" and figure(tab, :gaps) == "22"
  expect pictured(tab, ".current") == "7 of lotuses" and tab.count(css(".stock, .closing")) == 0
}
