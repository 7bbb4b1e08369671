// A first visit plays deal 1, whose stock begins 2, 3, 7, 5, 1, 7, 1, 2, 4.
import test_tabs { css, open_tab, wait }
import ./playing { drawn_rings, gap, place_card }

with test_tabs

test "a card goes in the gap that's clicked, and then each ring takes its own step" {
  tab = open_tab("/")
  expect drawn_rings(tab) == [".1..3..", "...61..", "...1.5."]
  place_card(tab, 3, 1)
  expect drawn_rings(tab) == ["..1..3.", "..61...", "5.2..1."]
  expect tab.is_visible("Ring 3, spoke 3: 2 of leaves")
}

test "a click on a card places nothing" {
  tab = open_tab("/")
  tab.click("Ring 1, spoke 2: 1 of moons")
  expect drawn_rings(tab) == [".1..3..", "...61..", "...1.5."]
}

test "a double click places one card, though another gap comes under the pointer" {
  tab = open_tab("/")
  tab.double_click(gap(1, 1))
  wait(2s)
  expect drawn_rings(tab) == [".21..3.", "..61...", "5....1."]
}
