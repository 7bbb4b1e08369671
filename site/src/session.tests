import random
import test_tabs { BrowserTab, css, open_tab, wait }
import ./helpers {
  bests, drawn_rings, figure, figures, gap, open_endless, pictured, place_card, play_endless, says,
  store_save, title,
}
import ./rules/game { Game }
import ./rules/recordings { digits_of, good_game, run_of_six }

with test_tabs

// The first four moves of `good_game`, from a player who has done better before.
const later_save = """
  \{"deal":1,"best_score":900,"moves":[
  \{"ring":1,"spoke":6},\{"ring":2,"spoke":2},\{"ring":0,"spoke":4},\{"ring":0,"spoke":6}]}
  """

test "a reload carries on with the same game, which can still be undone" {
  tab = play_endless(good_game.first(4))
  tab.reload()
  expect drawn_rings(tab) == ["5....1.", "1......", ".3....."]
  expect figures(tab) == ["60", "17", "2", "in 1 run"]
  tab.click("Undo")
  expect figures(tab) == ["30", "15", "1", "in 2 runs"]
}

test "undo takes back the card, the run and the ring that it opened, but not the best score" {
  tab = play_endless(good_game.first(8))
  tab.click(css("#beat-2"))
  tab.click("Undo")
  expect drawn_rings(tab) == [".1.5...", ".71.1..", "3.....1"]
  expect pictured(tab, ".current") == "2 of moons"
  place_card(tab, "11")
  expect figure(tab, :score) == "60" and figure(tab, :best) == "90"
}

test "undo cuts a celebration short, and stops at the deal" {
  tab = open_tab("/")
  expect tab.is_disabled("Undo")
  tab.click(gap("27"))
  tab.click("Undo")
  expect tab.texts(css(".points, .offer")) == ["+30"] and tab.count(css(".offer")) == 1
  expect tab.is_disabled("Undo")
}

test "two tabs play the same game, and a move in one drops the other's aim" {
  first = open_tab("/")
  second = open_tab("/")
  second.tap(gap("33"))
  place_card(first, "27")
  expect says(second) == "Cleared 3-2-1 for 30 points."
  place_card(second, "33")
  expect figure(first, :score) == "30" and figure(first, :gaps) == "16"
}

test "a tab that missed the other's saves catches up, and nothing done in it erases them" {
  tab = play_endless(good_game.first(1))
  store_save(tab, later_save, is_heard: false)
  match each("play", "undo", "deal") {
    "play" => tab.click(gap("33"))
    "undo" => tab.click("Undo")
    else => {
      tab.click("New game")
      tab.click("Deal")
    }
  }

  expect figures(tab) == ["60", "17", "2", "in 1 run"] and tab.count(css(".leaving")) == 0
  tab.reload()
  expect figures(tab) == ["60", "17", "2", "in 1 run"] and figure(tab, :best) == "900"
}

// A test can't kill the browser, so this takes away what that may: everything outside `:unsent`.
test "the game and the best score outlast a browser that's killed" {
  tab = open_tab("/")
  place_card(tab, "27")
  for key in tab.stored_keys(:local) { tab.store(:local, key, none, is_heard: false) }
  tab.close()

  again = open_tab("/")
  expect figures(again) == ["30", "17", "1", "in 2 runs"] and figure(again, :best) == "30"
}

test "a game that an earlier version saved carries on, with its best score" {
  tab = open_tab("/")
  tab.store(:local, "widening-circles", later_save)
  if each(false, true) { tab.reload() }
  expect figures(tab) == ["60", "17", "2", "in 1 run"]
  tab.click("Undo")
  tab.reload()
  expect figures(tab) == ["30", "15", "1", "in 2 runs"] and figure(tab, :best) == "900"
}

test "moves that couldn't be saved are saved with the next one that can" {
  tab = play_endless(good_game.first(1))
  tab.set_storage_full(true)
  place_card(tab, "33")
  place_card(tab, "15")
  tab.set_storage_full(false)
  place_card(tab, "17")
  tab.reload()
  expect figures(tab) == ["60", "17", "2", "in 1 run"]
}

test "the game goes on when it can't be saved" {
  tab = open_tab("/")
  tab.set_storage_full(true)
  place_card(tab, "27")
  place_card(tab, "33")
  expect figure(tab, :score) == "30" and figure(tab, :gaps) == "16"
}

test "a damaged save gives way to a fresh deal, which can be played" {
  text = each(
    "nonsense",
    `{"deal":1,"moves":[{"ring":9,"spoke":0}]}`,
    `{"deal":1,"moves":[{"ring":1,"spoke":6},{"ring":5,"spoke":0},{"ring":0,"spoke":0}]}`,
  )
  tab = open_tab("/")
  store_save(tab, text)
  tab.reload()
  expect figure(tab, :gaps) == "15"

  // It isn't mistaken for another tab's newer save, which would stop the game from going on.
  place_card(tab, "11")
  tab.reload()
  expect figure(tab, :gaps) == "14"
}

// `earlier` is what an earlier version of the page left.
fn open_with_saves(latest: Str?, earlier: Str? = none) -> BrowserTab {
  tab = open_tab("/")
  store_save(tab, latest)
  tab.store(:local, "widening-circles", earlier)
  tab.reload()
  tab
}

// The deal, the score and the best score.
fn standing(tab: BrowserTab) -> List<Text> { tab.texts(css(".deal, .score dd, .best dd")) }

fn says_unreadable(tab: BrowserTab) -> Bool { says(tab).contains("saved game couldn't be read") }

test "a save whose game can't be read keeps its best score, and the page says so" {
  tab = open_with_saves(
    each(
      `{"deal":0,"moves":[],"best_score":900}`,
      `{"deal":5,"moves":[{"ring":9,"spoke":0}],"best_score":900}`,
    )
  )
  expect standing(tab) == ["Deal 1", "0", "900"] and says_unreadable(tab)
  place_card(tab, "27")
  tab.reload()
  expect standing(tab) == ["Deal 1", "30", "900"] and not says_unreadable(tab)
}

test "a save with a move on a ring that isn't open is set aside, and keeps its best and records" {
  moves = `[{"ring":1,"spoke":6},{"ring":5,"spoke":0},{"ring":0,"spoke":0}]`
  rest = `"best_score":900,"records":[[1,{"cards_left":12,"score":800}]]}`
  text = `{"deal":1,"mode":"until_dawn","moves":` + "{moves},{rest}"
  tab = open_with_saves(text)
  expect title(tab) == ["Until dawn", "Deal 1"] and figure(tab, :score) == "0"
  expect figure(tab, :to_place) == "84" and bests(tab) == ["900", "12 left, 800"]
  expect says_unreadable(tab)

  place_card(tab, "27")
  tab.reload()
  expect figure(tab, :score) == "30" and bests(tab) == ["900", "12 left, 800"]
  expect not says_unreadable(tab) and tab.stored(:unsent, "widening-circles.unread") == text
}

test "a save with a move onto a card is set aside, and one with a move into a gap isn't" {
  (move, kind, score, is_set_aside) = each(
    (`{"ring":0,"spoke":1}`, "Until dawn", "0", true),
    (`{"ring":1,"spoke":6}`, "Endless", "30", false),
  )
  tab = open_with_saves(`{"deal":1,"moves":[` + move + `],"best_score":900}`)
  expect tab.texts(css(".mode")) == [kind] and standing(tab) == ["Deal 1", score, "900"]
  expect says_unreadable(tab) == is_set_aside
}

test "a save whose best score is bad keeps its game, and takes its score as the best" {
  tab = open_with_saves(
    each(
      `{"deal":1,"moves":[{"ring":1,"spoke":6}],"best_score":-4}`,
      `{"deal":1,"moves":[{"ring":1,"spoke":6}],"best_score":"x"}`,
    )
  )
  expect standing(tab) == ["Deal 1", "30", "30"] and not says_unreadable(tab)
  expect pictured(tab, ".current") == "3 of flames"
}

test "the last of a repeated name counts, and isn't damage" {
  tab = open_with_saves(
    `{"deal":5,"deal":1,"moves":[{"ring":1,"spoke":6}],"best_score":70,"best_score":900}`
  )
  expect tab.texts(css(".mode")) == ["Endless"] and standing(tab) == ["Deal 1", "30", "900"]
  expect not says_unreadable(tab)
}

test "a best score is kept if it fits in 64 bits, and the game is kept either way" {
  (written, best) =
    each(("9223372036854775807", "9,223,372,036,854,775,807"), ("9223372036854775808", "30"))
  tab = open_with_saves(`{"deal":1,"moves":[{"ring":1,"spoke":6}],"best_score":` + written + "}")
  expect tab.texts(css(".mode")) == ["Endless"] and standing(tab) == ["Deal 1", "30", best]
  expect not says_unreadable(tab)
}

test "a save that's cut short is set aside with a word, which a first visit doesn't get" {
  is_saved = each(true, false)
  tab = open_with_saves(if is_saved { `{"deal":5,"mov` } else { none })
  expect standing(tab) == ["Deal 1", "0", "0"] and figure(tab, :gaps) == "15"
  expect says_unreadable(tab) == is_saved
}

// This scores 30.
const sound_game = `"deal":1,"moves":[{"ring":1,"spoke":6}]`

const damaged_games: List<Text> = [
  `"deal":1000000,"moves":[]`,
  `"deal":"5","moves":[]`,
  `"deal":5,"moves":7`,
  `"deal":5,"moves":[{"ring":1}]`,
]

// Each way to end a save, and the best score that can be read from it.
const best_scores: List<(Text, Int?)> = [
  (`,"best_score":900}`, 900),
  (`,"best_score":9e2}`, 900),
  (`,"best_score":0}`, 0),
  (`,"best_score":-1}`, none),
  (`,"best_score":900.5}`, none),
  (`,"best_score":"900"}`, none),
  (`,"best_score":null}`, none),
  (`,"other":{"best_score":900}}`, none),
]

test "a save's game and its best score are each kept if they can be read, whatever the other is" {
  set_time_limit(120s)
  is_earlier_version = each(false, true)
  game_text = ([Text(sound_game)] + damaged_games)[each(0..=damaged_games.size)]
  is_sound = game_text == sound_game
  score = if is_sound { 30 } else { 0 }
  for (ending, readable) in best_scores {
    text = "\{{game_text}{ending}"
    best = "{readable else score}"
    tab = if is_earlier_version {
      open_with_saves(none, earlier: text)
    } else {
      open_with_saves(text)
    }

    expect (text, standing(tab), says_unreadable(tab))
      == (text, ["Deal 1", "{score}", best], not is_sound)

    for button in ["New game", "This deal again", "Deal"] { tab.click(button) }
    tab.reload()
    expect (text, standing(tab), says_unreadable(tab)) == (text, ["Deal 1", "0", best], false)
    tab.close()
  }
}

test "nothing is guessed from a save that isn't well-formed" {
  tab = open_with_saves(
    each(
      "",
      "900",
      `{"best_score":900,"deal":5,"mov`,
      `{"best_score":900,"deal":5,"moves":[,]}`,
      `{"deal":5,"moves":[],"best_score":900`,
      `{"deal":5,"moves":[],"best_score":x}`,
      `{"deal":5,"moves":[],"best_score":900}}`,
    )
  )
  expect standing(tab) == ["Deal 1", "0", "0"] and says_unreadable(tab)
}

test "an earlier version's game stands in for one that's set aside, and the higher best is kept" {
  (text, shown, is_announced) = each(
    (`{"deal":0,"best_score":950}`, ["Deal 1", "60", "950"], true),
    (`{"deal":0,"best_score":70}`, ["Deal 1", "60", "900"], true),
    (`{"deal":5,"mov`, ["Deal 1", "60", "900"], true),
    (`{"deal":5,"best_score":"x"}`, ["Deal 5", "0", "900"], false),
  )
  tab = open_with_saves(text, earlier: later_save)
  expect standing(tab) == shown.map(it => Text(it)) and says_unreadable(tab) == is_announced
}

test "a game that's set aside gives way to Until dawn, unless an earlier version's stands in" {
  text = each(`{"deal":0}`, `{"deal":5,"mode":"dusk"}`, `{"deal":5,"mov`)
  for (earlier, mode) in [
    (none, "Until dawn"),
    (some("nonsense"), "Until dawn"),
    (some(later_save), "Endless"),
  ] {
    tab = open_with_saves(text, earlier: earlier)
    expect title(tab) == [mode, "Deal 1"] and says_unreadable(tab)
    tab.close()
  }
}

test "a sound save takes nothing from an earlier version's" {
  tab = open_with_saves(
    `{"deal":5,"moves":[],"best_score":70}`,
    earlier: each(later_save, "nonsense"),
  )
  expect standing(tab) == ["Deal 5", "0", "70"] and not says_unreadable(tab)
}

test "a tab that missed a damaged save doesn't write over its best score" {
  tab = open_tab("/")
  store_save(tab, `{"deal":0,"best_score":900}`, is_heard: false)
  tab.click(gap("27"))
  tab.reload()
  expect figure(tab, :best) == "900"
}

test "once one tab has replaced a save that was set aside, another plays on without the message" {
  first = open_with_saves(`{"deal":0,"best_score":900}`)
  second = open_tab("/")
  expect says_unreadable(second)
  for button in ["New game", "This deal again", "Deal"] { first.click(button) }
  expect not says_unreadable(first) and not says_unreadable(second)
  place_card(second, "27")
  expect standing(first) == ["Deal 1", "30", "900"]
}

test "the text of a game that's set aside is still there after the next save" {
  text = each(`{"deal":0,"best_score":900}`, `{"deal":5,"mov`)
  tab = open_with_saves(text)
  tab.set_storage_full(each(false, true))
  place_card(tab, "27")
  expect says(tab) == "Cleared 3-2-1 for 30 points."
  tab.set_storage_full(false)
  tab.click("Undo")
  expect tab.stored(:unsent, "widening-circles.unread") == text
}

fn ranks_of(now: Game) -> List<Text> {
  now.circle.rings.map(ring => ring.map(held => held.map(card => "{card.rank}") else ".").join(""))
}

// The page replays its moves, so this keeps each position instead.
test "moves, Undo, reloads and new games in two tabs match a stack of positions" {
  set_time_limit(120s)
  var rng = random.new(each(1..=3))
  moves = run_of_six.moves
  var now = Game(run_of_six.deal), earlier = List<Game>()
  for place in moves[..moves.size - 5] {
    earlier.push(now)
    expect now.play(place)
  }

  // The recording's save has no best score, so its own score is the best.
  var best = now.score

  // The last of those moves opened the sixth ring, and the first step takes it back.
  tabs = [open_endless(run_of_six.without_last(5)), open_tab("/")]
  var steps: List<Str> =
    "play play play play play play undo undo undo reload reload deal".words().list()
  rng.shuffle(edit steps)
  steps.insert(0, "undo")
  for i, step in steps {
    // The tabs take turns with no wait, so each may act while the other's rings are still moving.
    (tab, other) = (tabs[i % 2], tabs[1 - i % 2])
    match step {
      "play" => {
        gaps = now.circle.gaps()
        place = gaps[rng.below(gaps.size)]
        tab.click(gap(digits_of(place)))
        earlier.push(now)
        expect now.play(place)
      }
      "undo" => if earlier.pop() is some(before) {
        tab.click("Undo")
        now = before
      } else {
        expect tab.is_disabled("Undo")
        wait(2s)
      }
      "reload" => {
        tab.reload()
        wait(2s)
      }
      else => {
        (now, earlier) = (Game(42), [])
        tab.click("New game")
        tab.type(css("dialog input[inputmode]"), "42")
        tab.click("Deal")
      }
    }

    best = max(best, now.score)
    expect drawn_rings(other) == ranks_of(now)
    for shown in tabs {
      expect figure(shown, :score) == now.score.with_commas()
      expect figure(shown, :gaps) == "{now.circle.gaps().size}"
      expect shown.texts(css(".deal, .best dd")) == ["Deal {now.deal}", best.with_commas()]
      expect pictured(shown, ".current") == now.card()?.name()
    }
  }
}
