import test_tabs { css, open_tab }
import ./helpers { figure, figures, gap, place_card, play_endless, store_save }
import ./rules/recordings { good_game }

with test_tabs

// The first four moves of `good_game`, from a player who has done better before.
pub const later_save = """
  \{"deal":1,"best_score":900,"moves":[
  \{"ring":1,"spoke":6},\{"ring":2,"spoke":2},\{"ring":0,"spoke":4},\{"ring":0,"spoke":6}]}
  """

test "a tab that missed the other's saves catches up, and nothing done in it erases them" {
  tab = play_endless(good_game.first(1))
  store_save(tab, later_save, is_heard: false)
  match each("play", "undo", "deal") {
    "play" => tab.click(gap("33"))
    "undo" => tab.click("Undo")
    else => {
      tab.click("New game")
      tab.click("Deal")
    }
  }

  expect figures(tab) == ["60", "17", "2", "in 1 run"] and tab.count(css(".leaving")) == 0
  tab.reload()
  expect figures(tab) == ["60", "17", "2", "in 1 run"] and figure(tab, :best) == "900"
}

// A test can't kill the browser, so this takes away what that may: everything outside `:unsent`.
test "the game and the best score outlast a browser that's killed" {
  tab = open_tab("/")
  place_card(tab, "27")
  for key in tab.stored_keys(:local) { tab.store(:local, key, none, is_heard: false) }
  tab.close()

  again = open_tab("/")
  expect figures(again) == ["30", "17", "1", "in 2 runs"] and figure(again, :best) == "30"
}

test "a game that an earlier version saved carries on, with its best score" {
  tab = open_tab("/")
  tab.store(:local, "widening-circles", later_save)
  if each(false, true) { tab.reload() }
  expect figures(tab) == ["60", "17", "2", "in 1 run"]
  tab.click("Undo")
  tab.reload()
  expect figures(tab) == ["30", "15", "1", "in 2 runs"] and figure(tab, :best) == "900"
}

test "moves that couldn't be saved are saved with the next one that can" {
  tab = play_endless(good_game.first(1))
  tab.set_storage_full(true)
  place_card(tab, "33")
  place_card(tab, "15")
  tab.set_storage_full(false)
  place_card(tab, "17")
  tab.reload()
  expect figures(tab) == ["60", "17", "2", "in 1 run"]
}

test "the game goes on when it can't be saved" {
  tab = open_tab("/")
  tab.set_storage_full(true)
  place_card(tab, "27")
  place_card(tab, "33")
  expect figure(tab, :score) == "30" and figure(tab, :gaps) == "16"
}
