// The hollow knock of a plastic cone.
import browser
import storage

live muting = storage.slot("muted", false)
pub live is_muted = @muting.value

// A browser allows sound only after a click or a key press, so this is made for the first knock.
var audio: AudioContext? = none

pub fn toggle() { @muting.set(not @is_muted) }

// `loudness` runs from 0 to 1.
pub fn knock(hertz: F64, loudness: F64) {
  if @is_muted { return }
  if @audio is none and window.supports("AudioContext") { @audio = AudioContext() }
  context = @audio else return
  now = context.current_time
  tone = OscillatorNode(context, type: :triangle)
  tone.frequency.set_value_at_time(hertz * 1.6, now)
  tone.frequency.exponential_ramp_to_value_at_time(hertz, now + 0.04)
  volume = GainNode(context)
  volume.gain.set_value_at_time(0.04 + 0.2 * loudness, now)
  volume.gain.exponential_ramp_to_value_at_time(0.001, now + 0.22)
  tone.connect(volume)
  volume.connect(context.destination)
  tone.start(now)
  tone.stop(now + 0.22)
}
