// The coming beats on wider circles, beside a plain model that works on the ranks that are drawn.
import test_tabs { css }
import ../helpers { beams, drawn_rings, figure, gap, open_endless, place_card, says }
import ../rules/recordings { digits_of, four_at_once, longer_rival, run_of_six, tied_rivals }

with test_tabs

type Model { rows: List<Text>, runs_cleared: Int }

fn Model.turn(edit self) {
  for ring in 0..@rows.size {
    cut = [6, 1, 5, 2, 4, 3][ring]
    @rows[ring] = @rows[ring][cut..] + @rows[ring][..cut]
  }
}

// Takes the runs away, and names them as `beams` does. It then adds any ring that they've earned.
fn Model.clear(edit self) -> List<Text> {
  var runs = List<Text>()
  for length in [6, 5, 4, 3] {
    for from in 0..=@rows.size - length {
      for spoke in 0..7 {
        ranks = @rows[from..from + length].map(row => "{Char(row[spoke])}").join("")
        if not "1234567 7654321".contains(ranks) { continue }
        runs.push("{from + 1}-{from + length}/{spoke + 1}")
        for edit row in @rows[from..from + length] { row = "{row[..spoke]}.{row[spoke + 1..]}" }
      }
    }
  }

  @runs_cleared += runs.size
  while @rows.size < 3 + [3, 10, 20].count(runs_needed => @runs_cleared >= runs_needed) {
    @rows.push(".......")
  }

  runs
}

fn Model.gaps(self) -> Int { @rows.join("").bytes.count(rank => rank == '.') }

test "each coming beat is drawn with its rings, its runs and its gaps" {
  set_time_limit(120s)

  // In the first two, a ring opens during the seven beats. The next move's card is being tried.
  (recording, moves_left, rings_now, rings_then) = each(
    (tied_rivals, 9, 4, 5),
    (run_of_six, 6, 5, 6),
    (longer_rival, 2, 6, 6),
    (four_at_once, 3, 6, 6),
  )
  tab = open_endless(recording.without_last(moves_left))
  aim = recording.moves.reversed()[moves_left - 1]
  tab.tap(gap(digits_of(aim)))
  now = drawn_rings(tab)
  var model = Model { rows: now, runs_cleared: figure(tab, :runs).to_int() else panic("no count") }
  for beat in 1..=7 {
    tab.tap(css("#beat-{beat}"))
    model.turn()
    expect drawn_rings(tab) == model.rows
    expect beams(tab).sorted() == model.clear().sorted()
    expect tab.texts(css("#beat-{beat} small")) == ["{model.gaps() - (beat - 1)} gaps"]
  }

  expect (now.size, model.rows.size) == (rings_now, rings_then)
  tab.tap("Back to now")
  expect drawn_rings(tab) == now
}

test "a game on six rings ends on the beat that the preview counted down to" {
  game = longer_rival.then_carelessly()
  tab = open_endless(game.without_last(3))
  expect tab.texts(css(".beat small")) == ["2 gaps", "1 gap", "0 gaps"]
  expect tab.count(css(".beat.late")) == 4

  for i, place in game.moves[game.moves.size - 3..] {
    expect not tab.is_visible(css(".ending"))
    tab.hover(gap(digits_of(place)))
    expect (says(tab) == "This fills the last gap, and ends the game.") == (i == 2)
    place_card(tab, digits_of(place))
  }

  expect tab.has_text(css(".ending .summary"), "on 6 rings") and figure(tab, :gaps) == "0"
}
