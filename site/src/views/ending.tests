import test_tabs { css, wait }
import ../helpers { button_at, gap, open_until_dawn, play_endless, says, verdict }
import ../rules/recordings { careless_game, game_a, game_b }

with test_tabs

test "the ending gives the result, the cards left and the score, and only a win brings the sun" {
  (recording, last, shown) = each(
    (game_a, "54", "It came out! | 10 cards left at dawn | 1,500 points"),
    (game_a, "12", "The game is lost | 11 cards left, 1 too many | 1,540 points"),
    (game_b, "53 53", "The circle is full | Lost, with 35 cards left | 740 points"),
  )
  tab = open_until_dawn(recording.then(last))
  expect verdict(tab).join(" | ") == shown
  expect tab.count(css(".sunrise, .won, .petals")) == if last == "54" { 3 } else { 0 }
}

test "the sun rises only when the closing beats are over, and sets again on Undo" {
  set_time_limit(120s)
  tab = open_until_dawn(game_a)
  tab.click("Sound")
  tab.click(gap("54"))
  expect tab.count(css(".sunrise")) == 0
  tab.press_in("Skip to the ending", "enter")
  expect tab.count(css(".sunrise")) == 1 and tab.is_focused(css(".ending"))
  expect says(tab) == "Dawn finds 10 cards on the rings, so the game comes out!"
  expect tab.texts(css(".summary")) == ["24 runs in 90 beats, on 6 rings"]
  tab.press("u")
  expect tab.count(css(".sunrise")) == 0
}

test "in both games, the ending can be put aside and brought back, by mouse, finger or keys" {
  set_time_limit(120s)
  is_endless = each(false, true)
  tab = if is_endless { play_endless(careless_game) } else { open_until_dawn(game_a.then("54")) }

  ending = tab.screen()
  for way in ["click", "tap", "enter", "space"] {
    for button in ["See the rings", "Show the ending"] {
      match way {
        "click" => tab.click(button)
        "tap" => tab.tap(button)
        else => tab.press_in(button, way)
      }

      expect (way, tab.is_visible(css(".ending"))) == (way, button == "Show the ending")
    }

    expect tab.screen() == ending
  }
}

test "an ending stays aside when the rings are clicked, but doesn't hide the next one" {
  tab = open_until_dawn(game_a.then("54"))
  for target in ["See the rings", button_at("11")] { tab.click(target) }
  wait(2s)
  expect tab.is_visible("Show the ending")
  for target in ["Undo", gap("12")] { tab.click(target) }
  wait(10s)
  expect tab.has_text(css(".ending"), "11 cards left")
}

test "with the ending aside, every card that's left can be seen" {
  set_time_limit(120s)
  (last, count) = each(("57 43", 29), ("53 53", 35))
  tab = open_until_dawn(game_b.then(last))
  tab.reload()
  tab.click("See the rings")
  for (width, height) in [(1280, 800), (390, 844), (320, 640), (844, 390)] {
    tab.resize(width, height)
    cards = tab.bounding_boxes(css("#floor .face .rim"))
    button = tab.bounding_box("Show the ending")
    expect cards.size == count and tab.count(css(".ending")) == 0
    for card in cards {
      expect card.x >= 0.0 and card.x + card.width <= F64(width)
      expect card.y >= 0.0 and card.y + card.height <= F64(height) and not card.overlaps(button)
    }
  }
}
