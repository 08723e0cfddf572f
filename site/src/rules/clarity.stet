// Finds the speech that doesn't stand far enough above the music.
import ./curve { level_at }
import ./mix { Lane }
import ./project { Clip, Id }
import ./units { Depth, Time, decibel }

// A common rule of thumb for speech over music.
pub const clear_margin = 10 * decibel

pub data Masking {
  id: Id,
  speech: Clip,
  music: Id,
  music_name: Text,
  // How far the speech is above the music where they're closest.
  margin: Int,
  // A dip that would make the speech clear, or none if no dip is deep enough.
  remedy: Depth?,
}

// The worst comes first.
pub fn maskings(lanes: [Lane]) -> List<Masking> {
  var found = List<Masking>()
  for voice in lanes {
    for music in lanes {
      if voice.track.kind == :voice and music.track.kind == :music {
        found.append(maskings_by(music, voice))
      }
    }
  }

  found.sorted_by(masking => (masking.margin, masking.speech.span.start))
}

fn maskings_by(music: Lane, voice: Lane) -> List<Masking> {
  var found = List<Masking>()
  without_dips = Lane { ..music, volume: music.by_hand }
  for id, speech in voice.clips {
    margin = least_margin(speech, voice, music) else continue
    if margin >= clear_margin { continue }
    needed =
      clear_margin - (least_margin(speech, voice, without_dips) else panic("they still overlap"))

    // If the dip is deep enough already, the line falls short only by the curve's rounding.
    if needed <= dip_under(music, voice) { continue }
    remedy = Depth.of(needed.ceil_div(decibel) * decibel)
    found.push(Masking {
      id,
      speech,
      music: music.id,
      music_name: music.track.name,
      margin,
      remedy,
    })
  }

  found
}

fn dip_under(music: Lane, voice: Lane) -> Depth { music.track.gives_way_to.get(voice.id) else 0 }

// Returns none if the music doesn't play during the speech.
fn least_margin(speech: Clip, voice: Lane, music: Lane) -> Int? {
  var margins = List<Int>()
  for _, tune in music.clips {
    shared = speech.span.shared_with(tune.span) else continue

    // Both curves are straight between their points, so they're closest at one of those or at an
    // end.
    var times: List<Time> = [shared.start, shared.end]
    for point in voice.volume {
      if shared.has(point.time) { times.push(point.time) }
    }

    for point in music.volume {
      if shared.has(point.time) { times.push(point.time) }
    }

    for time in times {
      spoken = speech.loudness + level_at(voice.volume, time)
      margins.push(spoken - (tune.loudness + level_at(music.volume, time)))
    }
  }

  margins.min()
}
