// Helpers for the page's tests. Rings and spokes are counted from 1 here, as the page counts them.
import json
import test_tabs { BrowserTab, css, open_tab, wait }
import ./rules/recordings { Recording, careless_game, good_game }
import ./rules/run { Place }
import ./views/geometry { center_of, move_to }

pub fn gap(ring: Int, spoke: Int) -> Text { "Ring {ring}, spoke {spoke}: gap" }

// Places the card in hand, and waits for the rings to come to rest.
pub fn place_card(tab: BrowserTab, ring: Int, spoke: Int) {
  tab.click(gap(ring, spoke))
  wait(2s)
}

// Reads the ranks back from the drawing, as a row for each ring, clockwise from the top spoke.
pub fn drawn_rings(tab: BrowserTab) -> List<Text> {
  List.filled_by(tab.count(css(".dancers")), i => drawn_ring(tab, ".dancers.ring-{i}"))
}

pub fn angle_of(tab: BrowserTab, selector: Str) -> F64 {
  style = tab.attribute(css(selector), "style") else panic("it has no style")
  style.replace("rotate:", "").cut('d').0.trim().to_float() else panic("it has no angle")
}

fn drawn_ring(tab: BrowserTab, selector: Str) -> Text {
  angle = angle_of(tab, selector)
  steps = (angle * 7.0 / 360.0).round().to_int() else panic("the angle is out of range")
  seats = tab.texts(css("{selector} .seat")).map(rank => rank.pad_start(1, '.'))
  List.filled_by(7, spoke => seats[(spoke - steps).floor_mod(7)]).join("")
}

// The name of the card that's pictured inside the one element that the selector matches.
pub fn pictured(tab: BrowserTab, selector: Str) -> Text { tab.name_of(css("{selector} svg")) }

pub fn says(tab: BrowserTab) -> Text { tab.texts(css(".commentary")).join("") }

// The score, the gaps, the runs and the next ring.
pub fn figures(tab: BrowserTab) -> List<Text> {
  ["score", "gaps", "runs", "widening"].flat_map(figure => tab.texts(css(".{figure} dd")))
}

// The cards that are still to place, and those on the rings.
pub fn stock_figures(tab: BrowserTab) -> List<Text> { tab.texts(css(".to-place dd, .on-rings dd")) }

// The best score, and the record if one is shown.
pub fn bests(tab: BrowserTab) -> List<Text> { tab.texts(css(".best dd, .record dd")) }

// What New game says with this number entered.
pub fn looked_up(tab: BrowserTab, deal: Str) -> Text {
  tab.click("New game")
  tab.type(css("dialog input[inputmode]"), deal)
  words = tab.texts(css(".records span")).join(" ")
  tab.click("Cancel")
  words
}

pub fn open_backup(tab: BrowserTab) {
  for button in ["New game", "Backup"] { tab.click(button) }
}

pub fn stored_save(tab: BrowserTab) -> Text? { tab.stored(:unsent, "widening-circles") }

pub fn open_after(beats: Int) -> BrowserTab { open_with(good_game.first(beats).moves) }

pub fn open_after_careless(beats: Int) -> BrowserTab { open_with(careless_game.first(beats).moves) }

pub fn open_saved(deal: Int, moves: List<Place>) -> BrowserTab {
  tab = open_tab("/")
  tab.store(:unsent, "widening-circles", "\{\"deal\":{deal},\"moves\":{json.encode(moves)}}")
  wait(2s)
  tab
}

// Opens deal 1 Until dawn, after these moves. With the sound off, a test seldom needs Chromium.
pub fn open_dawn(moves: List<Place>) -> BrowserTab {
  tab = open_tab("/")
  tab.store(:local, "widening-circles-sound", "false")
  tab.store(
    :unsent,
    "widening-circles",
    json.fill(`{"deal":1,"mode":"until_dawn","moves":?}`, moves),
  )
  wait(2s)
  tab
}

// Opens a recorded game with this many of its moves still to play.
pub fn open_recording(recording: Recording, moves_left: Int) -> BrowserTab {
  moves = recording.moves
  open_saved(recording.deal, moves[..moves.size - moves_left])
}

// Only the last move is clicked. The others come from a save, which is much quicker.
fn open_with(moves: [Place]) -> BrowserTab {
  last = moves[moves.size - 1]
  tab = open_saved(1, moves[..moves.size - 1])
  place_card(tab, last.ring + 1, last.spoke + 1)
  tab
}

// The marks of one kind on the rings, each as "ring/spoke: its text".
pub fn marks(tab: BrowserTab, kind: Str) -> List<Text> {
  var found = List<Text>()
  for ring in 0..6 {
    for spoke in 0..7 {
      texts = tab.texts(css(".{kind}[transform='{move_to(Place { ring, spoke })}']"))
      for text in texts { found.push("{ring + 1}/{spoke + 1}: {text}") }
    }
  }

  found
}

// The runs that are lit up, each as "first ring-last ring/spoke".
pub fn beams(tab: BrowserTab) -> List<Text> {
  var found = List<Text>()
  for inner in 0..4 {
    for outer in inner + 2..6 {
      for spoke in 0..7 {
        (from, to) = (Place { ring: inner, spoke }, Place { ring: outer, spoke })
        count = tab.count(css(".beam[d='M {center_of(from)} L {center_of(to)}']"))
        for _ in 0..count { found.push("{inner + 1}-{outer + 1}/{spoke + 1}") }
      }
    }
  }

  expect found.size == tab.count(css(".beam"))
  found
}
