import browser

// This is a pentatonic scale, in which any notes sound well together.
const notes = [392.0, 440.0, 523.25, 587.33, 659.25, 783.99, 880.0, 1046.5]

const seconds_apart = 0.11
const seconds_ringing = 2.2

pub var is_on = true

// A browser allows sound only after a click or a key press, so this is made for the first note.
var audio: AudioContext? = none

pub fn toggle() { @is_on = not @is_on }

// Each clue rings three notes, a step higher than the one before, and the message rings them all.
pub fn ring(picture: Int, is_last: Bool) {
  if not @is_on { return }
  if @audio is none and window.supports("AudioContext") { @audio = AudioContext() }
  context = @audio else return
  run = if is_last { notes[..] } else { notes[picture..picture + 3] }
  for index, frequency in run {
    strike(context, frequency, context.current_time + seconds_apart * F64(index))
  }
}

fn strike(context: AudioContext, frequency: F64, time: F64) {
  tone = OscillatorNode(context, frequency: frequency, type: :sine)
  volume = GainNode(context, gain: 0)
  volume.gain.set_value_at_time(0, time)
  volume.gain.linear_ramp_to_value_at_time(0.12, time + 0.01)
  volume.gain.exponential_ramp_to_value_at_time(0.0005, time + seconds_ringing)
  tone.connect(volume)
  volume.connect(context.destination)
  tone.start(time)
  tone.stop(time + seconds_ringing)
}
