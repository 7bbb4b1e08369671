// A drum for each beat, a bell for each card that leaves, and a peal for a game that comes out.
import browser
import storage
import ./rules/run { Run }

// The seven ranks are the seven notes of a scale, so a run is heard to climb or fall.
const notes = [440.0, 493.88, 554.37, 587.33, 659.26, 739.99, 783.99]
const seconds_between_bells = 0.11

live setting = storage.slot("widening-circles-sound", true)
pub live is_on = @setting.value

// A browser allows sound only after a click or a key press, so this is made for the first beat.
var audio: AudioContext? = none

pub fn toggle() { @setting.set(not @is_on) }

fn context_if_on() -> AudioContext? {
  if not @is_on { return none }
  if @audio is none and window.supports("AudioContext") { @audio = AudioContext() }
  @audio
}

// The bells wait until the rings have turned.
pub fn play_beat(runs: [Run], time_to_turn: Duration) {
  context = context_if_on() else return
  drum(context)

  var start = context.current_time + F64(time_to_turn.ms()) / 1000.0
  for run in runs {
    for card in run.cards {
      bell(context, notes[card.rank - 1], start)
      start += seconds_between_bells
    }
  }
}

// The scale's own chord, climbing through two octaves.
pub fn play_peal() {
  context = context_if_on() else return
  for i, step in [0, 2, 4, 7, 9, 11, 14] {
    frequency = notes[step % notes.size] * F64(1 << (step / notes.size))
    bell(context, frequency, context.current_time + F64(i) * seconds_between_bells)
  }
}

fn drum(context: AudioContext) {
  now = context.current_time
  skin = OscillatorNode(context)
  skin.frequency.set_value_at_time(190.0, now)
  skin.frequency.exponential_ramp_to_value_at_time(70.0, now + 0.2)
  strike(context, skin, now, volume: 0.25, seconds: 0.3)
}

fn bell(context: AudioContext, frequency: F64, start: F64) {
  strike(context, OscillatorNode(context, frequency: frequency), start)
  strike(
    context,
    OscillatorNode(context, frequency: frequency * 3.0),
    start,
    volume: 0.025,
    seconds: 0.5,
  )
}

fn strike(
  context: AudioContext,
  tone: OscillatorNode,
  start: F64,
  volume: F64 = 0.1,
  seconds: F64 = 1.4,
) {
  fade = GainNode(context)
  fade.gain.set_value_at_time(0.0, start)
  fade.gain.linear_ramp_to_value_at_time(volume, start + 0.005)
  fade.gain.exponential_ramp_to_value_at_time(0.001, start + seconds)
  tone.connect(fade)
  fade.connect(context.destination)
  tone.start(start)
  tone.stop(start + seconds)
}
