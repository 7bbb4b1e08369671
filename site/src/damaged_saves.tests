// What the page keeps of a save that's damaged, and what it says.
import test_tabs { BrowserTab, css, open_tab }
import ./helpers { bests, figure, gap, pictured, place_card, says, store_save, title }
import ./save_slots { later_save }

with test_tabs

// `earlier` is what an earlier version of the page left.
fn open_with_saves(latest: Str?, earlier: Str? = none) -> BrowserTab {
  tab = open_tab("/")
  store_save(tab, latest)
  tab.store(:local, "widening-circles", earlier)
  tab.reload()
  tab
}

// The deal, the score and the best score.
fn standing(tab: BrowserTab) -> List<Text> { tab.texts(css(".deal, .score dd, .best dd")) }

fn says_unreadable(tab: BrowserTab) -> Bool { says(tab).contains("saved game couldn't be read") }

test "a damaged save gives way to a fresh deal, which can be played" {
  text = each(
    "nonsense",
    `{"deal":1,"moves":[{"ring":9,"spoke":0}]}`,
    `{"deal":1,"moves":[{"ring":1,"spoke":6},{"ring":5,"spoke":0},{"ring":0,"spoke":0}]}`,
  )
  tab = open_tab("/")
  store_save(tab, text)
  tab.reload()
  expect figure(tab, :gaps) == "15"

  // It isn't mistaken for another tab's newer save, which would stop the game from going on.
  place_card(tab, "11")
  tab.reload()
  expect figure(tab, :gaps) == "14"
}

test "a save whose game can't be read keeps its best score, and the page says so" {
  tab = open_with_saves(
    each(
      `{"deal":0,"moves":[],"best_score":900}`,
      `{"deal":5,"moves":[{"ring":9,"spoke":0}],"best_score":900}`,
    )
  )
  expect standing(tab) == ["Deal 1", "0", "900"] and says_unreadable(tab)
  place_card(tab, "27")
  tab.reload()
  expect standing(tab) == ["Deal 1", "30", "900"] and not says_unreadable(tab)
}

test "a save with a move on a ring that isn't open is set aside, and keeps its best and records" {
  moves = `[{"ring":1,"spoke":6},{"ring":5,"spoke":0},{"ring":0,"spoke":0}]`
  rest = `"best_score":900,"records":[[1,{"cards_left":12,"score":800}]]}`
  text = `{"deal":1,"mode":"until_dawn","moves":` + "{moves},{rest}"
  tab = open_with_saves(text)
  expect title(tab) == ["Until dawn", "Deal 1"] and figure(tab, :score) == "0"
  expect figure(tab, :to_place) == "84" and bests(tab) == ["900", "12 left, 800"]
  expect says_unreadable(tab)

  place_card(tab, "27")
  tab.reload()
  expect figure(tab, :score) == "30" and bests(tab) == ["900", "12 left, 800"]
  expect not says_unreadable(tab) and tab.stored(:unsent, "widening-circles.unread") == text
}

test "a save with a move onto a card is set aside, and one with a move into a gap isn't" {
  (move, kind, score, is_set_aside) = each(
    (`{"ring":0,"spoke":1}`, "Until dawn", "0", true),
    (`{"ring":1,"spoke":6}`, "Endless", "30", false),
  )
  tab = open_with_saves(`{"deal":1,"moves":[` + move + `],"best_score":900}`)
  expect tab.texts(css(".mode")) == [kind] and standing(tab) == ["Deal 1", score, "900"]
  expect says_unreadable(tab) == is_set_aside
}

test "a save whose best score is bad keeps its game, and takes its score as the best" {
  tab = open_with_saves(
    each(
      `{"deal":1,"moves":[{"ring":1,"spoke":6}],"best_score":-4}`,
      `{"deal":1,"moves":[{"ring":1,"spoke":6}],"best_score":"x"}`,
    )
  )
  expect standing(tab) == ["Deal 1", "30", "30"] and not says_unreadable(tab)
  expect pictured(tab, ".current") == "3 of flames"
}

test "the last of a repeated name counts, and isn't damage" {
  tab = open_with_saves(
    `{"deal":5,"deal":1,"moves":[{"ring":1,"spoke":6}],"best_score":70,"best_score":900}`
  )
  expect tab.texts(css(".mode")) == ["Endless"] and standing(tab) == ["Deal 1", "30", "900"]
  expect not says_unreadable(tab)
}

test "a best score is kept if it fits in 64 bits, and the game is kept either way" {
  (written, best) =
    each(("9223372036854775807", "9,223,372,036,854,775,807"), ("9223372036854775808", "30"))
  tab = open_with_saves(`{"deal":1,"moves":[{"ring":1,"spoke":6}],"best_score":` + written + "}")
  expect tab.texts(css(".mode")) == ["Endless"] and standing(tab) == ["Deal 1", "30", best]
  expect not says_unreadable(tab)
}

test "a save that's cut short is set aside with a word, which a first visit doesn't get" {
  is_saved = each(true, false)
  tab = open_with_saves(if is_saved { `{"deal":5,"mov` } else { none })
  expect standing(tab) == ["Deal 1", "0", "0"] and figure(tab, :gaps) == "15"
  expect says_unreadable(tab) == is_saved
}

// This scores 30.
const sound_game = `"deal":1,"moves":[{"ring":1,"spoke":6}]`

const damaged_games: List<Text> = [
  `"deal":1000000,"moves":[]`,
  `"deal":"5","moves":[]`,
  `"deal":5,"moves":7`,
  `"deal":5,"moves":[{"ring":1}]`,
]

// Each way to end a save, and the best score that can be read from it.
const best_scores: List<(Text, Int?)> = [
  (`,"best_score":900}`, 900),
  (`,"best_score":9e2}`, 900),
  (`,"best_score":0}`, 0),
  (`,"best_score":-1}`, none),
  (`,"best_score":900.5}`, none),
  (`,"best_score":"900"}`, none),
  (`,"best_score":null}`, none),
  (`,"other":{"best_score":900}}`, none),
]

test "a save's game and its best score are each kept if they can be read, whatever the other is" {
  set_time_limit(120s)
  is_earlier_version = each(false, true)
  game_text = ([Text(sound_game)] + damaged_games)[each(0..=damaged_games.size)]
  is_sound = game_text == sound_game
  score = if is_sound { 30 } else { 0 }
  for (ending, readable) in best_scores {
    text = "\{{game_text}{ending}"
    best = "{readable else score}"
    tab = if is_earlier_version {
      open_with_saves(none, earlier: text)
    } else {
      open_with_saves(text)
    }

    expect (text, standing(tab), says_unreadable(tab))
      == (text, ["Deal 1", "{score}", best], not is_sound)

    for button in ["New game", "This deal again", "Deal"] { tab.click(button) }
    tab.reload()
    expect (text, standing(tab), says_unreadable(tab)) == (text, ["Deal 1", "0", best], false)
    tab.close()
  }
}

test "nothing is guessed from a save that isn't well-formed" {
  tab = open_with_saves(
    each(
      "",
      "900",
      `{"best_score":900,"deal":5,"mov`,
      `{"best_score":900,"deal":5,"moves":[,]}`,
      `{"deal":5,"moves":[],"best_score":900`,
      `{"deal":5,"moves":[],"best_score":x}`,
      `{"deal":5,"moves":[],"best_score":900}}`,
    )
  )
  expect standing(tab) == ["Deal 1", "0", "0"] and says_unreadable(tab)
}

test "an earlier version's game stands in for one that's set aside, and the higher best is kept" {
  (text, shown, is_announced) = each(
    (`{"deal":0,"best_score":950}`, ["Deal 1", "60", "950"], true),
    (`{"deal":0,"best_score":70}`, ["Deal 1", "60", "900"], true),
    (`{"deal":5,"mov`, ["Deal 1", "60", "900"], true),
    (`{"deal":5,"best_score":"x"}`, ["Deal 5", "0", "900"], false),
  )
  tab = open_with_saves(text, earlier: later_save)
  expect standing(tab) == shown.map(it => Text(it)) and says_unreadable(tab) == is_announced
}

test "a game that's set aside gives way to Until dawn, unless an earlier version's stands in" {
  text = each(`{"deal":0}`, `{"deal":5,"mode":"dusk"}`, `{"deal":5,"mov`)
  for (earlier, mode) in [
    (none, "Until dawn"),
    (some("nonsense"), "Until dawn"),
    (some(later_save), "Endless"),
  ] {
    tab = open_with_saves(text, earlier: earlier)
    expect title(tab) == [mode, "Deal 1"] and says_unreadable(tab)
    tab.close()
  }
}

test "a sound save takes nothing from an earlier version's" {
  tab = open_with_saves(
    `{"deal":5,"moves":[],"best_score":70}`,
    earlier: each(later_save, "nonsense"),
  )
  expect standing(tab) == ["Deal 5", "0", "70"] and not says_unreadable(tab)
}

test "a tab that missed a damaged save doesn't write over its best score" {
  tab = open_tab("/")
  store_save(tab, `{"deal":0,"best_score":900}`, is_heard: false)
  tab.click(gap("27"))
  tab.reload()
  expect figure(tab, :best) == "900"
}

test "once one tab has replaced a save that was set aside, another plays on without the message" {
  first = open_with_saves(`{"deal":0,"best_score":900}`)
  second = open_tab("/")
  expect says_unreadable(second)
  for button in ["New game", "This deal again", "Deal"] { first.click(button) }
  expect not says_unreadable(first) and not says_unreadable(second)
  place_card(second, "27")
  expect standing(first) == ["Deal 1", "30", "900"]
}

test "the text of a game that's set aside is still there after the next save" {
  text = each(`{"deal":0,"best_score":900}`, `{"deal":5,"mov`)
  tab = open_with_saves(text)
  tab.set_storage_full(each(false, true))
  place_card(tab, "27")
  expect says(tab) == "Cleared 3-2-1 for 30 points."
  tab.set_storage_full(false)
  tab.click("Undo")
  expect tab.stored(:unsent, "widening-circles.unread") == text
}
