import test_tabs { css, open_tab, wait }
import ./playing { drawn_rings, figures, gap, open_after, pictured, place_card, says }

with test_tabs

test "a reload carries on with the same game, which can still be undone" {
  tab = open_after(4)
  tab.reload()
  expect drawn_rings(tab) == ["5....1.", "1......", ".3....."]
  expect figures(tab) == ["60", "17", "2", "in 1 run"]
  tab.click("Undo")
  expect figures(tab) == ["30", "15", "1", "in 2 runs"]
}

test "undo takes back the card, the run and the ring that it opened, but not the best score" {
  tab = open_after(8)
  tab.click(css("#beat-2"))
  tab.click("Undo")
  expect drawn_rings(tab) == [".1.5...", ".71.1..", "3.....1"]
  expect pictured(tab, ".current") == "2 of moons"
  place_card(tab, 1, 1)
  expect figures(tab)[0] == "60" and tab.texts(css(".best dd")) == ["90"]
}

test "undo cuts a celebration short, and stops at the deal" {
  tab = open_tab("/")
  expect tab.is_disabled("Undo")
  tab.click(gap(2, 7))
  tab.click("Undo")
  expect tab.texts(css(".points, .offer")) == ["+30"] and tab.count(css(".offer")) == 1
  expect tab.is_disabled("Undo")
}

test "two tabs play the same game, and a move in one drops the other's aim" {
  first = open_tab("/")
  second = open_tab("/")
  second.tap(gap(3, 3))
  place_card(first, 2, 7)
  expect says(second) == "Cleared 3-2-1 for 30 points."
  place_card(second, 3, 3)
  expect figures(first)[..2] == ["30", "16"]
}

test "the game goes on when it can't be saved" {
  tab = open_tab("/")
  tab.set_storage_full(true)
  place_card(tab, 2, 7)
  place_card(tab, 3, 3)
  expect figures(tab)[..2] == ["30", "16"]
}

test "a damaged save is played as far as it makes sense" {
  (text, gaps) = each(
    ("nonsense", "15"),
    (`{"deal":1,"moves":[{"ring":9,"spoke":0}]}`, "15"),
    (`{"deal":1,"moves":[{"ring":1,"spoke":6},{"ring":5,"spoke":0},{"ring":0,"spoke":0}]}`, "17"),
  )
  tab = open_tab("/")
  tab.store(:local, "widening-circles", text)
  tab.reload()
  expect figures(tab)[1] == gaps
}
