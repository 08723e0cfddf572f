// Finds the speech that doesn't stand far enough above the music.
import ./curve { Point, is_in_order, level_at }
import ./lane_rules { is_down_for_each_clip }
import ./mix { Lane }
import ./passages { asks_for }
import ./project { Clip, Id, Project }
import ./separation { least_separation }
import ./units { Depth, Time, decibel, deepest_dip, snap, tolerance }

// A common rule of thumb for speech over music.
pub const clear_margin = 10 * decibel

pub data Masking {
  id: Id,
  speech: Clip,
  music: Id,
  music_name: Text,
  // How far the speech is above the music where they're closest.
  margin: Int,
  // A dip that would make the speech clear, or none if no dip is deep enough.
  remedy: Depth?,
}

// The margin as it's shown, to a tenth of a decibel. One that falls short reads as short.
pub fn Masking.shown_margin(self) -> Int {
  claim result % 100 == 0 and (result - @margin).abs() < 100
  claim if @margin < 10 * decibel { result < 10 * decibel }

  tenth = decibel / 10
  nearest = snap(@margin, tenth)
  if @margin < clear_margin { min(nearest, clear_margin - tenth) } else { nearest }
}

// The worst comes first.
pub fn maskings(lanes: [Lane]) -> List<Masking> {
  claim every i in 1..result.size { result[i - 1].margin <= result[i].margin }
  claim if every lane in lanes { has_ordered_curves(lane) } {
    every masking in result {
      any voice in lanes {
        any music in lanes {
          voice.track.kind == :voice
            and music.track.kind == :music
            and masking.is_true_of(voice, music)
        }
      }
    }
  }

  claim if every lane in lanes { has_ordered_curves(lane) } {
    every voice in lanes {
      every music in lanes { misses_nothing(result, voice, music) }
    }
  }

  var found = List<Masking>()
  for voice in lanes {
    for music in lanes {
      if voice.track.kind == :voice and music.track.kind == :music {
        found.append(maskings_by(music, voice))
      }
    }
  }

  found.sorted_by(masking => (masking.margin, masking.speech.span.start))
}

fn maskings_by(music: Lane, voice: Lane) -> List<Masking> {
  claim if has_ordered_curves(voice) and has_ordered_curves(music) {
    misses_nothing(result, voice, music)
      and every masking in result { masking.is_true_of(voice, music) }
  }

  var found = List<Masking>()
  for id, speech in voice.clips {
    if masking_of(id, speech, voice, music) is some(masking) { found.push(masking) }
  }

  found
}

fn masking_of(id: Id, speech: Clip, voice: Lane, music: Lane) -> Masking? {
  proved require voice.clips.get(id) == speech
  claim if result is some(masking) { masking.id == id and masking.music == music.id }
  claim if has_ordered_curves(voice) and has_ordered_curves(music) {
    if result is some(masking) {
      masking.is_true_of(voice, music)
    } else {
      needs_no_warning(speech, voice, music)
    }
  }

  margin = try least_margin(speech, voice, music, music.volume)
  if margin >= clear_margin { return none }
  needed = clear_margin
    - (least_margin(speech, voice, music, music.by_hand) else panic("they still overlap"))

  // If the dip is deep enough already, the line falls short only by the curve's rounding.
  present = music.track.gives_way_to.get(voice.id).map(usual => speech.deepen(usual)) else 0
  if needed <= present { return none }
  remedy = Depth.of(needed.ceil_div(decibel) * decibel)
  Masking { id, speech, music: music.id, music_name: music.track.name, margin, remedy }
}

// Returns none if the music, which follows `curve`, doesn't play during the speech.
fn least_margin(speech: Clip, voice: Lane, music: Lane, curve: [Point]) -> Int? {
  claim if result is none {
    every _, tune in music.clips { not speech.span.overlaps(tune.span.start, tune.span.end) }
  }

  claim if result is some(margin) { comes_within(speech, voice, music, curve, margin) }
  claim if result is some(margin) and is_in_order(voice.volume) and is_in_order(curve) {
    is_clear_by(speech, voice, music, curve, margin - tolerance)
  }

  var margins = List<Int>()
  for _, tune in music.clips {
    invariant every key, done in music.clips {
      every time: Time {
        if not _rest.has(key)
            and is_in_order(voice.volume)
            and is_in_order(curve)
            and speech.span.has(time)
            and done.span.has(time) {
          any margin in margins {
            margin_at(speech, voice, done, curve, time) >= margin - tolerance
          }
        }
      }
    }

    shared = speech.span.shared_with(tune.span) else continue
    margins.push(speech.loudness - tune.loudness + least_separation(voice.volume, curve, shared))
  }

  margins.min()
}

// How far the speech is above one of the music's clips, if the music follows `curve`.
spec fn margin_at(speech: Clip, voice: Lane, tune: Clip, curve: [Point], time: Time) -> Int {
  speech.loudness + level_at(voice.volume, time) - (tune.loudness + level_at(curve, time))
}

// The speech is at least `margin` above the music at every moment when both sound.
spec fn is_clear_by(speech: Clip, voice: Lane, music: Lane, curve: [Point], margin: Int) -> Bool {
  every _, tune in music.clips {
    every time: Time {
      if speech.span.has(time) and tune.span.has(time) {
        margin_at(speech, voice, tune, curve, time) >= margin
      }
    }
  }
}

// It's no more than `margin` above at some moment when both sound, or just as one of them ends.
spec fn comes_within(speech: Clip, voice: Lane, music: Lane, curve: [Point], margin: Int) -> Bool {
  any _, tune in music.clips {
    (start, end) = (max(speech.span.start, tune.span.start), min(speech.span.end, tune.span.end))
    start < end and any time: Time {
      start <= time <= end and margin_at(speech, voice, tune, curve, time) <= margin
    }
  }
}

spec fn Masking.is_true_of(self, voice: Lane, music: Lane) -> Bool {
  opaque

  @music == music.id
    and @music_name == music.track.name
    and voice.clips.get(@id) == @speech
    and @margin < 10 * decibel
    and comes_within(@speech, voice, music, music.volume, @margin)
    and is_clear_by(@speech, voice, music, music.volume, @margin - tolerance)
    and is_remedy(@remedy, @speech, voice, music)
}

// It's deeper than the present dip, and is the fewest whole decibels that leave the speech clear
// when they're taken off the music's hand-drawn line.
spec fn is_remedy(remedy: Depth?, speech: Clip, voice: Lane, music: Lane) -> Bool {
  depth = remedy
    else return comes_within(speech, voice, music, music.by_hand, 10 * decibel - deepest_dip - 1)
  depth > (music.track.gives_way_to.get(voice.id) else 0)
    and depth % decibel == 0
    and is_clear_by(speech, voice, music, music.by_hand, 10 * decibel - depth - tolerance)
    and comes_within(speech, voice, music, music.by_hand, 10 * decibel - (depth - decibel) - 1)
}

// The speech is clear of the music's final curve, or of its hand-drawn line less the present dip,
// with the clip's extra dip.
spec fn needs_no_warning(speech: Clip, voice: Lane, music: Lane) -> Bool {
  opaque

  depth = depth_for(speech, voice, music)
  is_clear_by(speech, voice, music, music.volume, 10 * decibel - tolerance)
    or is_clear_by(speech, voice, music, music.by_hand, 10 * decibel - depth - tolerance)
}

spec fn depth_for(speech: Clip, voice: Lane, music: Lane) -> Int {
  usual = music.track.gives_way_to.get(voice.id) else return 0
  asks_for(speech, usual)
}

spec fn has_ordered_curves(lane: Lane) -> Bool {
  is_in_order(lane.volume) and is_in_order(lane.by_hand)
}

spec fn misses_nothing(found: [Masking], voice: Lane, music: Lane) -> Bool {
  voice.track.kind != :voice or music.track.kind != :music or every id, speech in voice.clips {
    needs_no_warning(speech, voice, music)
      or any masking in found { masking.id == id and masking.music == music.id }
  }
}

// In any project, a line that has no warning is 10 dB above the music as it's heard, within
// rounding.
pub proof fn no_warning_means_clear(
  project: Project,
  voice: Lane,
  music: Lane,
  id: Id,
  speech: Clip,
) {
  require mix.lanes(project) returns _
  require (any lane in mix.lanes(project) { identical(lane, voice) })
    and (any lane in mix.lanes(project) { identical(lane, music) })
  require voice.track.kind == :voice
    and music.track.kind == :music
    and voice.clips.get(id) == speech
  claim if mix.lanes(project) returns mixed and maskings(mixed) returns found {
    (any masking in found { masking.id == id and masking.music == music.id })
      or is_clear_by(speech, voice, music, music.volume, 10 * decibel - 2 * tolerance)
  }

  prove every lane in mix.lanes(project) { has_ordered_curves(lane) }
  prove speech.track == voice.id and project.clips.get(id) == speech
  prove is_down_for_each_clip(music, project)
  prove every time: Time {
    if speech.span.has(time) {
      music.lowered_at(time) >= depth_for(speech, voice, music) - tolerance
    }
  }

  prove if needs_no_warning(speech, voice, music) {
    is_clear_by(speech, voice, music, music.volume, 10 * decibel - 2 * tolerance)
  }
}
