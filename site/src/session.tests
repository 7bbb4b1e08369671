import random
import test_tabs { css, open_tab, wait }
import ./helpers {
  drawn_rings, figure, figures, gap, open_endless, pictured, place_card, play_endless, says,
}
import ./rules/game { Game }
import ./rules/recordings { digits_of, good_game, run_of_six }

with test_tabs

test "a reload carries on with the same game, which can still be undone" {
  tab = play_endless(good_game.first(4))
  tab.reload()
  expect drawn_rings(tab) == ["5....1.", "1......", ".3....."]
  expect figures(tab) == ["60", "17", "2", "in 1 run"]
  tab.click("Undo")
  expect figures(tab) == ["30", "15", "1", "in 2 runs"]
}

test "undo takes back the card, the run and the ring that it opened, but not the best score" {
  tab = play_endless(good_game.first(8))
  tab.click(css("#beat-2"))
  tab.click("Undo")
  expect drawn_rings(tab) == [".1.5...", ".71.1..", "3.....1"]
  expect pictured(tab, ".current") == "2 of moons"
  place_card(tab, "11")
  expect figure(tab, :score) == "60" and figure(tab, :best) == "90"
}

test "undo cuts a celebration short, and stops at the deal" {
  tab = open_tab("/")
  expect tab.is_disabled("Undo")
  tab.click(gap("27"))
  tab.click("Undo")
  expect tab.texts(css(".points, .offer")) == ["+30"] and tab.count(css(".offer")) == 1
  expect tab.is_disabled("Undo")
}

test "two tabs play the same game, and a move in one drops the other's aim" {
  first = open_tab("/")
  second = open_tab("/")
  second.tap(gap("33"))
  place_card(first, "27")
  expect says(second) == "Cleared 3-2-1 for 30 points."
  place_card(second, "33")
  expect figure(first, :score) == "30" and figure(first, :gaps) == "16"
}

fn ranks_of(now: Game) -> List<Text> {
  now.circle.rings.map(ring => ring.map(held => held.map(card => "{card.rank}") else ".").join(""))
}

// The page replays its moves, so this keeps each position instead.
test "moves, Undo, reloads and new games in two tabs match a stack of positions" {
  set_time_limit(120s)
  var rng = random.new(each(1..=3))
  moves = run_of_six.moves
  var now = Game(run_of_six.deal), earlier = List<Game>()
  for place in moves[..moves.size - 5] {
    earlier.push(now)
    expect now.play(place)
  }

  // The recording's save has no best score, so its own score is the best.
  var best = now.score

  // The last of those moves opened the sixth ring, and the first step takes it back.
  tabs = [open_endless(run_of_six.without_last(5)), open_tab("/")]
  var steps: List<Str> =
    "play play play play play play undo undo undo reload reload deal".words().list()
  rng.shuffle(edit steps)
  steps.insert(0, "undo")
  for i, step in steps {
    // The tabs take turns with no wait, so each may act while the other's rings are still moving.
    (tab, other) = (tabs[i % 2], tabs[1 - i % 2])
    match step {
      "play" => {
        gaps = now.circle.gaps()
        place = gaps[rng.below(gaps.size)]
        tab.click(gap(digits_of(place)))
        earlier.push(now)
        expect now.play(place)
      }
      "undo" => if earlier.pop() is some(before) {
        tab.click("Undo")
        now = before
      } else {
        expect tab.is_disabled("Undo")
        wait(2s)
      }
      "reload" => {
        tab.reload()
        wait(2s)
      }
      else => {
        (now, earlier) = (Game(42), [])
        tab.click("New game")
        tab.type(css("dialog input[inputmode]"), "42")
        tab.click("Deal")
      }
    }

    best = max(best, now.score)
    expect drawn_rings(other) == ranks_of(now)
    for shown in tabs {
      expect figure(shown, :score) == now.score.with_commas()
      expect figure(shown, :gaps) == "{now.circle.gaps().size}"
      expect shown.texts(css(".deal, .best dd")) == ["Deal {now.deal}", best.with_commas()]
      expect pictured(shown, ".current") == now.card()?.name()
    }
  }
}
