// A fairground organ, and a chime for each handover. A pitch is in semitones from middle C.
import browser
import ./rules/shift { Handover }
import ./saved

const middle_c = 261.63
const streak_pitches = [12, 16, 19, 24, 28]

// A bar of the waltz has the root of its chord, and a note of the tune for each beat.
const waltz: List<(Int, List<Int>)> = [
  (0, [4, 7, 12]), (0, [16, 12, 7]), (-7, [9, 12, 17]), (0, [16, 14, 12]),
  (-5, [11, 14, 7]), (0, [12, 16, 7]), (-10, [6, 9, 14]), (-5, [11, 9, 7]),
  (0, [4, 7, 12]), (0, [16, 17, 19]), (-7, [21, 17, 12]), (0, [19, 16, 12]),
  (-7, [17, 12, 9]), (0, [16, 12, 7]), (-5, [14, 7, 11]), (0, [12, 7, 0]),
]

var audio: AudioContext? = none

// A browser allows sound only if it's started by a click or a key press.
pub fn wake() {
  if @audio is none and window.supports("AudioContext") { @audio = AudioContext() }
}

pub fn play_beat(count: Int) {
  (root, tune) = waltz[count / 3 % waltz.size]
  note(tune[count % 3], 0.06, 0.45)
  if count % 3 == 0 {
    note(root - 12, 0.12, 0.5)
  } else {
    for interval in [4, 7] { note(root + interval, 0.025, 0.18) }
  }
}

// The chime climbs with the streak.
pub fn chime(handover: Handover) {
  pitch = streak_pitches[handover.streak - 1]
  note(pitch, 0.16, 0.3)
  if handover.is_delivery {
    note(pitch + 7, 0.14, 0.5, delay: 0.07)
    note(pitch + 12, 0.14, 0.9, delay: 0.14)
  }
}

fn note(pitch: Int, loudness: F64, seconds: F64, delay: F64 = 0.0) {
  if saved.is_muted { return }
  context = @audio else return
  start = context.current_time + delay
  tone = OscillatorNode(context, frequency: middle_c * (F64(pitch) / 12.0).exp2(), type: :triangle)
  volume = GainNode(context, gain: 0.0)
  volume.gain.set_value_at_time(0.0, start)
  volume.gain.linear_ramp_to_value_at_time(loudness, start + 0.012)
  volume.gain.exponential_ramp_to_value_at_time(0.001, start + seconds)
  tone.connect(volume)
  volume.connect(context.destination)
  tone.start(start)
  tone.stop(start + seconds)
}
