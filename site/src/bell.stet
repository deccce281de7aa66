// The bicycle bell that's rung as a group sets off.
import browser
import storage

live muted = storage.slot("muted", false)
pub live is_muted = @muted.value

// A browser allows sound only after a click or a key press, so this is made for the first ring.
var audio: AudioContext? = none

pub fn toggle() { @muted.set(not @is_muted) }

// There's a note for each rider, going up the scale if they're climbing and down it if they aren't.
pub fn ring(riders: Int, is_uphill: Bool) {
  if @is_muted or not window.supports("AudioContext") { return }
  if @audio is none { @audio = AudioContext() }
  context = @audio else return
  scale = [784.0, 880.0, 1046.5, 1174.7, 1318.5, 1568.0]
  for i in 0..riders {
    strike(
      context,
      scale[if is_uphill { i } else { riders - 1 - i }],
      context.current_time + 0.075 * F64(i),
    )
  }
}

fn strike(context: AudioContext, frequency: F64, start: F64) {
  tone = OscillatorNode(context, frequency: frequency, type: :sine)
  volume = GainNode(context)
  volume.gain.set_value_at_time(0.08, start)
  volume.gain.exponential_ramp_to_value_at_time(0.001, start + 0.6)
  tone.connect(volume)
  volume.connect(context.destination)
  tone.start(start)
  tone.stop(start + 0.6)
}
