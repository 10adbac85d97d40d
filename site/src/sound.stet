// The worm's noises, which are made up on the spot from a few tones.
import browser
import storage
import ./dinner { Cue }

live muted = storage.slot("adjective-eater-muted", false)
pub live is_on = not @muted.value

// A browser allows sound only after a click or a key press, so this is made for the first noise.
var audio: AudioContext? = none

pub fn toggle() { @muted.set(not @muted.value) }

// A tone slides from one pitch to another, in hertz. Its times are in seconds.
data Tone { delay: F64, length: F64, from: F64, to: F64 }

fn note(delay: F64, pitch: F64) -> Tone { Tone { delay, length: 0.45, from: pitch, to: pitch } }

fn tones(cue: Cue) -> List<Tone> {
  match cue {
    :munch => [0.15, 0.45, 0.75].map(delay => Tone { delay, length: 0.12, from: 420.0, to: 70.0 })
    :sniff => [Tone { delay: 0.0, length: 0.25, from: 220.0, to: 300.0 }]
    :cheer => [note(0.0, 523.0), note(0.11, 659.0), note(0.22, 784.0), note(0.33, 1047.0)]
    :sigh => [note(0.0, 311.0), Tone { delay: 0.22, length: 0.6, from: 262.0, to: 208.0 }]
  }
}

pub fn play(cue: Cue) {
  if not @is_on { return }
  if @audio is none and window.supports("AudioContext") { @audio = AudioContext() }
  context = @audio else return
  for tone in tones(cue) { sound_tone(context, tone) }
}

fn sound_tone(context: AudioContext, tone: Tone) {
  start = context.current_time + tone.delay
  end = start + tone.length
  voice = OscillatorNode(context, type: :triangle)
  voice.frequency.set_value_at_time(tone.from, start)
  voice.frequency.exponential_ramp_to_value_at_time(tone.to, end)
  volume = GainNode(context)
  volume.gain.set_value_at_time(0.16, start)
  volume.gain.exponential_ramp_to_value_at_time(0.001, end)
  voice.connect(volume)
  volume.connect(context.destination)
  voice.start(start)
  voice.stop(end)
}
