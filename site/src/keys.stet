// The keyboard's shortcuts.
import page
import widgets/shortcuts { Command }
import ./aiming
import ./rules/forecast { horizon }
import ./rules/run { Place }
import ./session
import ./steering { Direction }

pub type Move = steer(Direction) | look_further | look_back | let_go | undo

pub const commands: List<Command<Move>> = [
  Command { id: Move.steer(:clockwise), label: "Aim clockwise", keys: "right" },
  Command { id: Move.steer(:counterclockwise), label: "Aim counterclockwise", keys: "left" },
  Command { id: Move.steer(:outward), label: "Aim outward", keys: "up" },
  Command { id: Move.steer(:inward), label: "Aim inward", keys: "down" },
  Command { id: Move.look_further, label: "Look a beat further", keys: "f" },
  Command { id: Move.look_back, label: "Look a beat back", keys: "b" },
  Command { id: Move.let_go, label: "Stop looking ahead, or aiming", keys: "escape" },
  Command { id: Move.undo, label: "Take back a move", keys: "u" },
]

var listener = shortcuts.Listener()

pub fn hear(event: KeyEvent) {
  match @listener.press(event, commands) else return {
    :steer(direction) => steer(direction)
    :look_further => if session.beats_ahead < horizon {
      session.look_ahead(session.beats_ahead + 1)
    }
    :look_back => if session.beats_ahead > 0 { session.look_ahead(session.beats_ahead - 1) }
    :let_go => if session.beats_ahead > 0 { session.look_at_present() } else { aiming.let_go() }
    // There's no Redo, so each move that's taken back needs a press of its own.
    :undo => if not event.repeat { session.undo() }
  }

  if session.beats_ahead == 0 and page.exists("#back-to-now:focus") { focus_tried_card() }
}

// "Back to now" goes away in the present, so it hands the focus on, or Enter would do nothing.
pub fn back_to_now() {
  session.look_at_present()
  focus_tried_card()
}

fn focus_tried_card() {
  if aiming.aim is some(aim) { focus_place(aim) }
}

pub fn focus_place(place: Place) { Window.focus(aiming.button_id(place)) }

// The place that the Tab key lands on, and that the first arrow starts from.
pub live home: Place = aiming.aim else session.game.moves.last() else Place { ring: 0, spoke: 0 }

fn steer(direction: Direction) {
  if not session.game.awaits_card() { return }
  gaps = session.game.circle.gaps()
  found = match aiming.aim {
    some(aim) => steering.next_gap(gaps, aim, direction)
    none => steering.nearest(gaps, @home)
  }

  target = found else aiming.aim else return
  session.come_to_rest()
  aiming.pin_at(target)
  focus_tried_card()
}
