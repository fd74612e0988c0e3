// The game's sounds, which are all made of short sliding notes.
import browser
import storage
import ./calf/reaction { Reaction }
import ./rules/hunt { Hunt }

// A pentatonic scale, so that any catch makes a tune.
const scale = [392.0, 440.0, 523.25, 587.33, 659.25]

live muted = storage.slot("muted", false)
pub live is_on = not @muted.value

// A browser allows sound only after a click or a key press, so this is made for the first note.
var audio: AudioContext? = none

// Times are in seconds, and pitches in hertz.
data Note { delay: F64, length: F64, from: F64, to: F64, volume: F64 = 0.08 }

pub fn toggle() { @muted.set(@is_on) }

// The sound of whatever has just happened in this hunt.
pub fn announce(hunt: Hunt) {
  match hunt.outcome {
    none => rattle(hunt)
    some(:sent(_)) => splash(hunt.caught())
    some(:collapsed(_)) =>
      play(Note { delay: 0.2, length: 0.7, from: 260.0, to: 70.0, volume: 0.16 })
  }
}

pub fn chirp(reaction: Reaction) {
  to = if reaction == :puzzled { 600.0 } else { 1700.0 }
  play(Note { delay: 0.4, length: 0.25, from: 1000.0, to, volume: 0.03 })
}

fn rattle(hunt: Hunt) {
  for place, face in hunt.now.dice {
    pitch = 420.0 + 60.0 * F64(face)
    play(Note { delay: 0.05 * F64(place), length: 0.05, from: pitch, to: pitch / 2.0 })
  }
}

fn splash(fish: Int) {
  play(Note { delay: 0.1, length: 1.0, from: 70.0, to: 190.0, volume: 0.16 })
  for i in 0..fish {
    pitch = scale[i % scale.size] * F64(2.pow(i / scale.size))
    play(Note { delay: 0.75 + 0.07 * F64(i), length: 0.22, from: pitch, to: pitch, volume: 0.05 })
  }
}

fn play(note: Note) {
  if not @is_on { return }
  if @audio is none and window.supports("AudioContext") { @audio = AudioContext() }
  context = @audio else return
  start = context.current_time + note.delay
  end = start + note.length
  tone = OscillatorNode(context, type: :triangle)
  tone.frequency.set_value_at_time(note.from, start)
  tone.frequency.exponential_ramp_to_value_at_time(note.to, end)
  volume = GainNode(context, gain: 0)
  volume.gain.set_value_at_time(note.volume, start)
  volume.gain.exponential_ramp_to_value_at_time(0.001, end)
  tone.connect(volume)
  volume.connect(context.destination)
  tone.start(start)
  tone.stop(end)
}
