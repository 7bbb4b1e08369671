// Helpers for the page's tests. A move is two digits, as in rules/recordings.tests.
import json
import test_tabs { BrowserTab, css, open_tab, wait }
import ./rules/recordings { Recording, digits_of, place_of }
import ./rules/run { Place }
import ./views/geometry { center_of, move_to }

// Opens the game after the recording's moves. Its save names no kind of game, as one from before
// there were two didn't.
pub fn open_endless(recording: Recording) -> BrowserTab {
  tab = open_tab("/")
  store_save(tab, json.fill(`{"deal":?,"moves":?}`, recording.deal, recording.moves))
  wait(2s)
  tab
}

// This also turns the sound off, so that a test seldom needs Chromium.
pub fn open_until_dawn(recording: Recording) -> BrowserTab {
  tab = open_tab("/")
  tab.store(:local, "widening-circles-sound", "false")
  save = json.fill(`{"deal":?,"mode":"until_dawn","moves":?}`, recording.deal, recording.moves)
  store_save(tab, save)
  wait(2s)
  tab
}

// The last move is clicked, so the page has made its own save. The others are opened, to be quick.
pub fn play_endless(recording: Recording) -> BrowserTab {
  tab = open_endless(recording.without_last(1))
  place_card(tab, digits_of(recording.moves.last() else panic("there's no move to play")))
  tab
}

// The label of a place that's a gap.
pub fn gap(move: Str) -> Text { "Ring {move[..1]}, spoke {move[1..]}: gap" }

// The button of a place, whatever lies there.
pub fn button_at(move: Str) -> Text {
  place = place_of(move)
  css("#place-{place.ring}-{place.spoke}")
}

// Places the card in hand, and waits for the rings to come to rest.
pub fn place_card(tab: BrowserTab, move: Str) {
  tab.click(gap(move))
  wait(2s)
}

// Reads the ranks back from the drawing, as a row for each ring, clockwise from the top spoke.
pub fn drawn_rings(tab: BrowserTab) -> List<Text> {
  List.filled_by(tab.count(css(".dancers")), i => drawn_ring(tab, ".dancers.ring-{i}"))
}

pub fn angle_of(tab: BrowserTab, selector: Str) -> F64 {
  style = tab.attribute(css(selector), "style") else panic("it has no style")
  style.replace("rotate:", "").cut('d').0.trim().to_float() else panic("it has no angle")
}

fn drawn_ring(tab: BrowserTab, selector: Str) -> Text {
  angle = angle_of(tab, selector)
  steps = (angle * 7.0 / 360.0).round().to_int() else panic("the angle is out of range")
  seats = tab.texts(css("{selector} .seat")).map(rank => rank.pad_start(1, '.'))
  List.filled_by(7, spoke => seats[(spoke - steps).floor_mod(7)]).join("")
}

// The name of the card that's pictured inside the one element that the selector matches.
pub fn pictured(tab: BrowserTab, selector: Str) -> Text { tab.name_of(css("{selector} svg")) }

pub fn says(tab: BrowserTab) -> Text { tab.texts(css(".commentary")).join("") }

// The kind of game and the deal.
pub fn title(tab: BrowserTab) -> List<Text> { tab.texts(css(".mode, .deal")) }

// The ending's heading, its cards left and its points.
pub fn verdict(tab: BrowserTab) -> List<Text> { tab.texts(css(".ending :is(h2, .left, .total)")) }

// The figures beside the rings.
pub table Figure | class: Str {
  score          | "score"
  best           | "best"
  gaps           | "gaps"
  runs           | "runs"
  next_ring      | "widening"
  to_place       | "to-place"
  on_rings       | "on-rings"
  record         | "record"
}

pub fn figure(tab: BrowserTab, which: Figure) -> Text {
  [shown] = tab.texts(css(".{which.class} dd")) else panic("it isn't shown just once")
  shown
}

pub fn figures(tab: BrowserTab) -> List<Text> {
  [figure(tab, :score), figure(tab, :gaps), figure(tab, :runs), figure(tab, :next_ring)]
}

pub fn stock_figures(tab: BrowserTab) -> List<Text> {
  [figure(tab, :to_place), figure(tab, :on_rings)]
}

// The best score, and the record if one is shown.
pub fn bests(tab: BrowserTab) -> List<Text> { tab.texts(css(".best dd, .record dd")) }

// What New game says with this number entered.
pub fn looked_up(tab: BrowserTab, deal: Str) -> Text {
  tab.click("New game")
  tab.type(css("dialog input[inputmode]"), deal)
  words = tab.texts(css(".records span")).join(" ")
  tab.click("Cancel")
  words
}

pub fn open_backup(tab: BrowserTab) {
  for button in ["New game", "Backup"] { tab.click(button) }
}

const save_key = "widening-circles"

pub fn has_save(tab: BrowserTab) -> Bool { tab.stored(:unsent, save_key) is not none }

pub fn stored_save(tab: BrowserTab) -> Text {
  tab.stored(:unsent, save_key) else panic("nothing was saved")
}

// The page takes this for another tab's save, which it misses unless it's heard.
pub fn store_save(tab: BrowserTab, text: Str?, is_heard: Bool = true) {
  tab.store(:unsent, save_key, text, is_heard: is_heard)
}

// The marks of one kind on the rings, each as its place and its text, such as "27: +30".
pub fn marks(tab: BrowserTab, kind: Str) -> List<Text> {
  var found = List<Text>()
  for ring in 0..6 {
    for spoke in 0..7 {
      place = Place { ring, spoke }
      texts = tab.texts(css(".{kind}[transform='{move_to(place)}']"))
      for text in texts { found.push("{digits_of(place)}: {text}") }
    }
  }

  found
}

// The runs that are lit up, each as "first ring-last ring/spoke".
pub fn beams(tab: BrowserTab) -> List<Text> {
  var found = List<Text>()
  for inner in 0..4 {
    for outer in inner + 2..6 {
      for spoke in 0..7 {
        (from, to) = (Place { ring: inner, spoke }, Place { ring: outer, spoke })
        count = tab.count(css(".beam[d='M {center_of(from)} L {center_of(to)}']"))
        for _ in 0..count { found.push("{inner + 1}-{outer + 1}/{spoke + 1}") }
      }
    }
  }

  expect found.size == tab.count(css(".beam"))
  found
}
