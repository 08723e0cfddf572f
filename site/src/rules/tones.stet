// The simple tones that stand in for the clips. Each is as strong as its track is heard.
import ./meters { heard_at }
import ./mix { Lane }
import ./project { Id, Kind }
import ./units { Time, gain }

// Pitches are MIDI note numbers, where 60 is middle C.
const chords = [[53, 57, 60], [48, 55, 64], [50, 57, 65], [46, 53, 62]]
const chord_length = 4000
const beat_length = 250
const melody = [0, 1, 2, 1]
const syllable_pitches = [0, 3, 2, 5, 0, -2, 2, 0, 4, -1, -3]
const syllable_length = 170
const sweep_length = 700

// `part` tells apart the notes that one track plays at once.
pub data Tone { track: Id, part: Int, kind: Kind, frequency: F64, amplitude: F64 }

data Note { pitch: F64, strength: F64 }

pub fn tones_at(lanes: [Lane], time: Time) -> List<Tone> {
  var tones = List<Tone>()
  for row, lane in lanes {
    level = heard_at(lane, time) else continue
    kind = lane.track.kind
    notes = match kind {
      :voice => babble(row, time)
      :effect => sweep(time)
      :music => tune(time)
    }

    for part, note in notes {
      frequency = 440.0 * 2.0.pow((note.pitch - 69.0) / 12.0)
      tones.push(Tone {
        track: lane.id,
        part,
        kind,
        frequency,
        amplitude: note.strength * gain(level),
      })
    }
  }

  tones
}

// Neighboring voices have different pitches, so that they can be told apart.
fn babble(row: Size, time: Time) -> List<Note> {
  progress = F64(time % syllable_length) / F64(syllable_length)
  pitch = 48 + row % 3 * 7 + syllable_pitches[time / syllable_length % syllable_pitches.size]
  [Note { pitch: F64(pitch) - progress, strength: if progress < 0.7 { 1.0 } else { 0.15 } }]
}

fn sweep(time: Time) -> List<Note> {
  [Note { pitch: 66.0 - 9.0 * F64(time % sweep_length) / F64(sweep_length), strength: 0.7 }]
}

// A held chord, which makes a fade easy to hear, under a plucked line.
fn tune(time: Time) -> List<Note> {
  chord = chords[time / chord_length % chords.size]
  plucked = chord[melody[time / beat_length % melody.size]] + 12
  ringing = 1.0 - F64(time % beat_length) / F64(beat_length)
  chord.map(pitch => Note { pitch: F64(pitch), strength: 0.4 })
    + [Note { pitch: F64(plucked), strength: 0.5 * ringing }]
}
