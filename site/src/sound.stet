// The station's few sounds, which stay off until the host turns them on.
import browser
import ./station/night { Move }

const seconds_per_note = 0.17

pub var is_on = false

// A browser allows sound only after a click, so this is made when the sound is first turned on.
var audio: AudioContext? = none

pub fn toggle() {
  @is_on = not @is_on
  if @audio is none and window.supports("AudioContext") { @audio = AudioContext() }
  play_tune([7])
}

pub fn accompany(move: Move) {
  match move {
    :air(_) | :repeat(_) | :read_note(_) => play_tune([-2, 7, 3])
    :correct(_) => play_tune([7, 3, 7, 3])
    :ring(_) => play_tune([0, 2, 0, 2, 0, 2])
    :ask(_, _) | :ask_answerer(_) => play_tune([-9])
    :hang_up(_) | :ring_off => play_tune([-14, -21])
    :play_record | :sign_off => play_tune([-9, -5, -2, 3, 2, -2, 0, -4, -5, -7, -5, -9])
  }
}

// Each note is given in semitones from concert A.
fn play_tune(notes: [Int]) {
  if not @is_on { return }
  context = @audio else return
  for i, note in notes {
    start = context.current_time + F64(i) * seconds_per_note
    tone = OscillatorNode(context, frequency: 440.0, detune: note * 100, type: :triangle)
    volume = GainNode(context)
    volume.gain.set_value_at_time(0.12, start)
    volume.gain.exponential_ramp_to_value_at_time(0.001, start + 0.9)
    tone.connect(volume)
    volume.connect(context.destination)
    tone.start(start)
    tone.stop(start + 0.9)
  }
}
