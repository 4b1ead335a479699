// Each point of the compass has a note, so a trip plays the sun's rise and fall as a tune.
import browser
import ./compass { Sun }
import ./vault

// A pentatonic scale in hertz, which is lowest at midnight and highest at noon.
table pitch(sun: Sun) -> F64 {
  :north                   => 293.66
  :northeast or :northwest => 329.63
  :east or :west           => 392.0
  :southeast or :southwest => 440.0
  :south                   => 493.88
}

pub live is_on = vault.saved.get(:named(:sound)) != "false"

// A browser allows sound only after a click or a key press, so this is made for the first note.
var audio: AudioContext? = none

pub fn toggle() { vault.put(:named(:sound), "{not @is_on}") }

pub fn play_move(sun: Sun) { chime(pitch(sun), seconds: 0.9) }

pub fn play_bump() { chime(130.81, seconds: 0.18) }

pub fn play_arrival() {
  for step, frequency in [392.0, 493.88, 587.33, 783.99] {
    chime(frequency, seconds: 1.8, delay: F64(step) * 0.11)
  }
}

fn chime(frequency: F64, seconds: F64 = 1.0, delay: F64 = 0.0) {
  if not @is_on { return }
  if @audio is none and window.supports("AudioContext") { @audio = AudioContext() }
  context = @audio else return
  start = context.current_time + delay
  volume = GainNode(context, gain: 0.0)
  volume.gain.set_value_at_time(0.0, start)
  volume.gain.linear_ramp_to_value_at_time(0.09, start + 0.01)
  volume.gain.exponential_ramp_to_value_at_time(0.0005, start + seconds)
  volume.connect(context.destination)

  tone = OscillatorNode(context, frequency: frequency, type: :triangle)
  tone.connect(volume)
  tone.start(start)
  tone.stop(start + seconds)
}
