// The click of the wrench.
import browser
import storage

// A browser allows sound only after a press, so this is made for the first click.
var audio: AudioContext? = none

live muted = storage.slot("muted", false)
pub live is_muted = @muted.value

pub fn toggle() { @muted.set(not @is_muted) }

// It comes as the wrench ends its swing, which takes --pull-time in style.css.
pub fn click() {
  if @is_muted { return }
  if @audio is none and window.supports("AudioContext") { @audio = AudioContext() }
  context = @audio else return
  swing_seconds = if Window.matches_media("(prefers-reduced-motion: reduce)") { 0.0 } else { 0.4 }
  at = context.current_time + swing_seconds

  // The pawl trips, and then strikes the inside of the handle.
  knock(context, at, frequency: 2300.0, loudness: 0.1)
  knock(context, at + 0.028, frequency: 1150.0, loudness: 0.16)
}

fn knock(context: AudioContext, at: F64, frequency: F64, loudness: F64) {
  tone = OscillatorNode(context, frequency: frequency, type: :square)
  volume = GainNode(context)
  volume.gain.set_value_at_time(loudness, at)
  volume.gain.exponential_ramp_to_value_at_time(0.001, at + 0.03)
  tone.connect(volume)
  volume.connect(context.destination)
  tone.start(at)
  tone.stop(at + 0.04)
}
