// Records, wherever the page shows them.
import test_tabs { css, open_tab, wait }
import ./helpers {
  bests, figure, gap, looked_up, open_until_dawn, says, store_save, stored_save, title,
}
import ./rules/recordings { game_a, game_b }

with test_tabs

const deal_1_won = "Deal 1's record: 10 cards left, 1,590 points. 1 deal has come out."

test "a first visit has no record, and a number that isn't a deal has none to show" {
  tab = open_tab("/")
  expect bests(tab) == ["0", "none yet"]
  expect looked_up(tab, "1") == "Deal 1 has no record yet. 0 deals have come out."
  expect looked_up(tab, each("", "0", "seven")) == "0 deals have come out."
}

test "only a better result is a new record, and it outlasts Undo, a new game and a damaged save" {
  set_time_limit(120s)
  tab = open_until_dawn(game_a)
  for (place, points, is_new, best, record) in [
    (gap("12"), "1,540", true, "1,540", "11 left, 1,540"),
    (gap("54"), "1,500", true, "1,540", "10 left, 1,500"),
    (gap("14"), "1,500", false, "1,540", "10 left, 1,500"),
    (gap("53"), "1,590", true, "1,590", "10 left, 1,590"),
    (gap("22"), "1,470", false, "1,590", "10 left, 1,590"),
  ] {
    tab.click(place)
    expect bests(tab) == [best, record]
    tab.click("Skip to the ending")
    for _ in 0..2 {
      expect tab.is_visible("{points} points") and tab.is_visible("New record") == is_new
      tab.reload()
    }

    tab.click("Undo")
  }

  tab.click("New game")
  tab.type(css("dialog input[inputmode]"), "2")
  for button in ["Endless", "Deal"] { tab.click(button) }
  tab.reload()
  expect bests(tab) == ["1,590"] and looked_up(tab, "1") == deal_1_won
  expect looked_up(tab, "2") == "Deal 2 has no record yet. 1 deal has come out."

  save = stored_save(tab)
  store_save(tab, save.replace(`"deal":2`, `"deal":0`))
  tab.reload()
  expect says(tab).contains("set aside") and bests(tab) == ["1,590", "10 left, 1,590"]
  expect title(tab) == ["Until dawn", "Deal 1"]

  damaged = save.replace(`"records":[`, `"records":[[3,{"cards_left":-1,"score":900}],`)
  store_save(tab, damaged)
  tab.reload()
  expect damaged != save and title(tab) == ["Endless", "Deal 2"]
  expect bests(tab) == ["1,590"] and looked_up(tab, "1") == deal_1_won
  expect looked_up(tab, "3") == "Deal 3 has no record yet. 1 deal has come out."
}

test "Undo in the first closing beat keeps the record" {
  tab = open_until_dawn(game_a)
  tab.click(gap("54"))
  wait(1s)
  tab.click("Undo")
  expect bests(tab) == ["1,500", "10 left, 1,500"]
}

test "a loss at dawn is a record, though its deal hasn't come out, and a full circle is none" {
  (before, last, record) = each(("57", gap("43"), "29 left, 830"), ("53", gap("53"), "none yet"))
  tab = open_until_dawn(game_b.then(before))
  tab.click(last)
  wait(10s)
  expect figure(tab, :record) == record and tab.is_visible("New record") == (before == "57")
  expect looked_up(tab, "1").ends_with(" 0 deals have come out.")
}

test "a worse result in another tab, during the closing beats, leaves the record alone" {
  (first, second) = (open_until_dawn(game_a), open_tab("/"))
  first.click(gap("53"))
  second.click("Undo")
  second.click(gap("22"))
  wait(10s)
  for tab in [first, second] {
    expect tab.has_text(css(".ending"), "13 cards left") and not tab.is_visible("New record")
    expect bests(tab) == ["1,590", "10 left, 1,590"]
  }
}

test "a tab that missed another's record doesn't write over it, though their games are the same" {
  tab = open_until_dawn(game_a)
  save = stored_save(tab)
  newer = save.replace(`"deal"`, `"records":[[1,{"cards_left":10,"score":1590}]],"deal"`)
  store_save(tab, newer, is_heard: false)
  tab.click(each(gap("22"), "Undo"))
  expect not tab.is_visible("Skip to the ending")
  tab.reload()
  expect figure(tab, :record) == "10 left, 1,590"
}
