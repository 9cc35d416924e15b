// The hollow knock of a plastic cone, and the car's horn.
import browser
import storage
import ./cone { Cone }
import ./lot { Lot }

live muting = storage.slot("muted", false)
pub live is_muted = @muting.value

// A browser allows sound only after a click or a key press, so this is made for the first sound.
var audio: AudioContext? = none

pub fn toggle() { @muting.set(not @is_muted) }

// A finger that's still down doesn't count as a click. Until there's been one, the browser would
// save up every knock, and then play them all at once.
fn is_allowed() -> Bool {
  can_tell = window.navigator.supports("userActivation")
  not can_tell or window.navigator.user_activation.has_been_active
}

// It's none while the page has to be silent.
fn speaker() -> AudioContext? {
  if @is_muted or not is_allowed() { return none }
  if @audio is none and window.supports("AudioContext") { @audio = AudioContext() }
  @audio
}

// A taller cone has a lower note.
pub fn knock_for_new_bonks(lot: Lot, cones: [Cone]) {
  for bonk in lot.bonks {
    height = F64(cones[Int(bonk.member)].design.height)
    if bonk.age == 0.0 { knock(48_000.0 / height, bonk.strength) }
  }
}

// `loudness` runs from 0 to 1.
fn knock(hertz: F64, loudness: F64) {
  context = speaker() else return
  now = context.current_time
  tone = OscillatorNode(context, type: :triangle)
  tone.frequency.set_value_at_time(hertz * 1.6, now)
  tone.frequency.exponential_ramp_to_value_at_time(hertz, now + 0.04)
  volume = GainNode(context)
  volume.gain.set_value_at_time(0.04 + 0.2 * loudness, now)
  volume.gain.exponential_ramp_to_value_at_time(0.001, now + 0.22)
  tone.connect(volume)
  volume.connect(context.destination)
  tone.start(now)
  tone.stop(now + 0.22)
}

// Like a real horn, it's two reedy notes a third apart. It swells and fades so as not to click.
pub fn beep() {
  context = speaker() else return
  now = context.current_time
  volume = GainNode(context)
  volume.gain.set_value_at_time(0.0, now)
  volume.gain.linear_ramp_to_value_at_time(0.04, now + 0.01)
  volume.gain.set_value_at_time(0.04, now + 0.2)
  volume.gain.linear_ramp_to_value_at_time(0.0, now + 0.25)
  volume.connect(context.destination)
  for hertz in [440.0, 554.0] {
    tone = OscillatorNode(context, frequency: hertz, type: :square)
    tone.connect(volume)
    tone.start(now)
    tone.stop(now + 0.25)
  }
}
