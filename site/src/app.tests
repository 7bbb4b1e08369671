// A first visit plays deal 1, whose stock begins 2, 3, 7, 5, 1, 7, 1, 2, 4.
import test_tabs { css, open_tab, wait }
import ./helpers {
  angle_of, drawn_rings, figure, figures, gap, open_endless, pictured, place_card, play_endless,
  says, store_save, stored_save,
}
import ./rules/recordings { careless_game, digits_of, good_game, run_of_six, tied_rivals }

with test_tabs

test "a card goes in the gap that's clicked, and then each ring takes its own step" {
  tab = open_tab("/")
  expect drawn_rings(tab) == [".1..3..", "...61..", "...1.5."]
  place_card(tab, "31")
  expect drawn_rings(tab) == ["..1..3.", "..61...", "5.2..1."]
  expect tab.is_visible("Ring 3, spoke 3: 2 of leaves")
}

test "a click on a card places nothing" {
  tab = open_tab("/")
  tab.click("Ring 1, spoke 2: 1 of moons")
  expect drawn_rings(tab) == [".1..3..", "...61..", "...1.5."]
}

test "a double click places one card, though another gap comes under the pointer" {
  tab = open_tab("/")
  tab.double_click(gap("11"))
  wait(2s)
  expect drawn_rings(tab) == [".21..3.", "..61...", "5....1."]
}

test "the hand shows the card to place and the next three" {
  tab = open_tab("/")
  expect pictured(tab, ".current") == "2 of leaves"
  expect tab.texts(css(".next li")) == ["3", "7", "5"]
  place_card(tab, "31")
  expect pictured(tab, ".current") == "3 of flames"
  expect tab.texts(css(".next li")) == ["7", "5", "1"]
}

test "a run leaves the rings and scores" {
  tab = open_tab("/")
  expect figures(tab) == ["0", "15", "0", "in 3 runs"]
  place_card(tab, "27")
  expect drawn_rings(tab) == ["..1....", "..61...", "5......"]
  expect figures(tab) == ["30", "17", "1", "in 2 runs"]
  expect says(tab) == "Cleared 3-2-1 for 30 points."
}

test "the game ends when the last gap is filled, and not before" {
  set_time_limit(120s)
  tab = open_tab("/")
  for place in careless_game.moves {
    expect not tab.is_visible(css(".ending"))
    place_card(tab, digits_of(place))
  }

  // Filling the gaps in order makes two runs by luck, which free six of them.
  expect tab.texts(css(".ending .total, .ending .summary"))
    == ["60 points", "2 runs in 21 beats, on 3 rings"]
  expect figures(tab) == ["60", "0", "2", "in 1 run"]
  expect tab.is_visible("Your best yet")
  expect says(tab) == "No gap remains, so the dance is over."
}

test "a run is drawn lined up, with its points, before it goes" {
  tab = open_tab("/")
  tab.click(gap("27"))
  expect drawn_rings(tab) == ["..1..3.", "..61.2.", "5....1."]
  expect tab.texts(css(".leaving")) == ["3", "2", "1"]
  expect tab.texts(css(".points")) == ["+30"]
  wait(2s)
  expect tab.count(css(".leaving, .points")) == 0
}

test "each run lights a lamp on the rim, and the third opens a ring" {
  tab = play_endless(good_game.first(7))
  expect (tab.count(css(".lit")), tab.count(css(".little-lamp"))) == (2, 3)
  place_card(tab, "24")
  expect says(tab) == "Cleared 1-2-3 for 30 points. A wider ring opens!"
  expect drawn_rings(tab) == ["....5..", "71.1...", ".1.....", "......."]
  expect figures(tab) == ["90", "23", "3", "in 7 runs"]
  expect (tab.count(css(".lit")), tab.count(css(".little-lamp"))) == (0, 7)
}

test "the tenth run opens the fifth ring" {
  tab = open_endless(tied_rivals.without_last(9))
  expect drawn_rings(tab).size == 4
  expect figure(tab, :runs) == "9" and figure(tab, :next_ring) == "in 1 run"
  expect (tab.count(css(".lit")), tab.count(css(".little-lamp"))) == (6, 7)
  place_card(tab, "23")
  expect says(tab) == "Cleared 3-2-1 for 30 points. A wider ring opens!"
  expect drawn_rings(tab) == ["..12...", "6.77...", ".......", ".....21", "......."]
  expect figures(tab) == ["460", "28", "10", "in 10 runs"]
  expect (tab.count(css(".lit")), tab.count(css(".little-lamp"))) == (0, 10)
}

test "the twentieth run opens the last ring, which takes a card at once" {
  tab = open_endless(run_of_six.without_last(6))
  expect drawn_rings(tab).size == 5 and figures(tab) == ["640", "12", "18", "in 2 runs"]
  expect (tab.count(css(".lit")), tab.count(css(".little-lamp"))) == (8, 10)
  place_card(tab, "23")
  expect says(tab) == "Cleared 3-4-5 and 3-2-1 for 120 points. A wider ring opens!"
  expect figures(tab) == ["760", "24", "20", "all open"]
  expect (tab.count(css(".lit")), tab.count(css(".little-lamp"))) == (14, 14)
  place_card(tab, "62")
  expect says(tab) == "Cleared 6-5-4 for 30 points."
  expect drawn_rings(tab) == ["271.7.7", "1...64.", "..14...", "...71..", "7..1..6", ".....7."]
}

test "each ring's arrowheads show its pace, and its cards stay upright as it turns" {
  ring_count = each(4, 6)
  tab = if ring_count == 4 { play_endless(good_game.first(8)) } else { open_endless(run_of_six) }
  for ring, (count, facing) in [(1, 1), (1, -1), (2, 1), (2, -1), (3, 1), (3, -1)][..ring_count] {
    expect tab.count(css(".ring-{ring} [transform$='scale({facing} 1)'] path")) == 7 * count
    turn = angle_of(tab, ".ring-{ring}")
    expect angle_of(tab, ".ring-{ring} .seat:last-child .turning") == -turn
  }
}

test "a score that's short of the best isn't called the best" {
  tab = play_endless(careless_game)
  save = stored_save(tab)
  store_save(tab, save.replace(`"best_score":60`, `"best_score":70`))
  tab.reload()
  expect tab.is_visible("60 points") and not tab.is_visible("Your best yet")
}

test "no button but Undo changes the game when it's pressed twice by mistake" {
  set_time_limit(120s)
  way = each("enter", "space", "mouse")
  tab = play_endless(good_game.first(4))
  tools = List.filled_by(tab.count(css(".tools button")), i => css(".tools > :nth-child({i + 1})"))
  for button in tools + [css("#beat-1")] {
    if tab.name_of(button) == "Undo" { continue }
    if way == "mouse" {
      tab.double_click(button)
    } else {
      tab.press_in(button, way)
      tab.press(way)
    }

    tab.reload()
    expect (button, figures(tab)) == (button, ["60", "17", "2", "in 1 run"])
  }
}
