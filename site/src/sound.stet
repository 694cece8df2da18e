// The sounds of a pull. They're off until the player asks for them.
import browser
import storage

import ./rules/berth { Outcome }
import ./saving

// The steps of a pentatonic scale, in semitones.
const scale = [0.0, 2.0, 4.0, 7.0, 9.0]

const key = "sound"

live setting = storage.slot(key, false)

// A choice that couldn't be saved still holds in this tab.
var unsaved: Bool? = none

pub live is_on = @unsaved else @setting.value

// A browser allows sound only after a click or a key press, so this is made for the first note.
var audio: AudioContext? = none

pub fn switch() {
  choice = not @is_on
  @unsaved = if saving.save(key, "{choice}") { none } else { choice }
  @setting.read_again()
  bite(1)
}

pub fn creak() { play(70.0, 120.0, 0.7) }

pub fn slip() { play(620.0, 140.0, 0.45) }

// Each grip that's counted is a note higher than the last. After four octaves they start again.
pub fn bite(count: Int) {
  note = (count - 1) % (4 * scale.size)
  pitch = 220.0 * (F64(note / scale.size) + scale[note % scale.size] / 12.0).exp2()
  play(pitch, pitch, 0.25)
}

// A ferry that's moored sounds her horn, and it has a third note for a perfect hitch.
pub fn verdict(outcome: Outcome) {
  if outcome == :adrift { return play(240.0, 55.0, 1.4) }
  play(131.0, 131.0, 1.8)
  play(196.0, 196.0, 1.8)
  if outcome == :perfect { play(330.0, 330.0, 2.2) }
}

// Plays a note that slides from one pitch to another as it dies away.
fn play(from: F64, to: F64, seconds: F64) {
  if not @is_on { return }
  if @audio is none and window.supports("AudioContext") { @audio = AudioContext() }
  context = @audio else return
  now = context.current_time
  tone = OscillatorNode(context, type: :triangle)
  tone.frequency.set_value_at_time(from, now)
  tone.frequency.exponential_ramp_to_value_at_time(to, now + seconds)
  volume = GainNode(context)
  volume.gain.set_value_at_time(0.001, now)
  volume.gain.exponential_ramp_to_value_at_time(0.18, now + 0.02)
  volume.gain.exponential_ramp_to_value_at_time(0.001, now + seconds)
  tone.connect(volume)
  volume.connect(context.destination)
  tone.start(now)
  tone.stop(now + seconds)
}
