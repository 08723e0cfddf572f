// Plays tones through Web Audio. It's behind a port so that tests can listen.
import browser
import ../rules/project { Id, Kind }
import ../rules/tones { Tone }

// Changes take about this many seconds, which is enough to stop them from clicking.
const glide = 0.012
const highest_frequency = 1800.0

pub port AudioOutput {
  // Sounds these tones, and no others, until it's called again.
  sound(tones: [Tone])
}

data Source { oscillator: OscillatorNode, amplifier: GainNode }

var audio: AudioContext? = none
var sources = Map<(Id, Int), Source>()

pub data WebAudio {}

pub WebAudio is AudioOutput {
  fn sound(self, tones: [Tone]) { sound_only(tones) }
}

fn sound_only(tones: [Tone]) {
  // A browser allows sound only after a click or a key, so this waits for the first tone.
  if @audio is none and not tones.is_empty() and window.supports("AudioContext") {
    @audio = AudioContext()
  }

  context = @audio else return
  now = context.current_time
  for (track, part), source in @sources {
    if not tones.any(tone => tone.track == track and tone.part == part) {
      source.amplifier.gain.set_target_at_time(0, now, glide)
    }
  }

  for tone in tones {
    key = (tone.track, tone.part)
    source = copy @sources.get(key) else start_source(context, tone.frequency)
    source.play(tone, now)
    @sources[key] = source
  }
}

fn start_source(context: AudioContext, frequency: F64) -> Source {
  oscillator = OscillatorNode(context, frequency: frequency)
  softener = BiquadFilterNode(context, type: :lowpass, frequency: highest_frequency)
  amplifier = GainNode(context, gain: 0)
  oscillator.connect(softener)
  softener.connect(amplifier)
  amplifier.connect(context.destination)
  oscillator.start()
  Source { oscillator, amplifier }
}

fn Source.play(self, tone: Tone, now: F64) {
  @oscillator.type = if tone.kind == :voice { :sawtooth } else { :triangle }
  @oscillator.frequency.set_target_at_time(tone.frequency, now, glide)
  @amplifier.gain.set_target_at_time(tone.amplitude, now, glide)
}
