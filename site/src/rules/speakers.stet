// Which voice track each cue goes to.
import unicode { name_key }
import ./arrange { keeps_settings }
import ./project { Id, Project, Track }
import ./subtitles { Cue }

pub spec fn is_voice_called(track: Track, name: Str) -> Bool {
  track.kind == :voice and name_key(track.name) == name_key(name)
}

pub spec fn has_speakers(tracks: Map<Id, Track>, cues: [Cue]) -> Bool {
  every cue in cues {
    if cue.speaker is some(speaker) {
      any _, track in tracks { is_voice_called(track, speaker) }
    }
  }
}

// The first voice track of each name, whatever its case.
pub fn voices_by_name(tracks: Map<Id, Track>) -> Map<Text, Id> {
  claim every key, id in result {
    tracks.get(id) is some(track) and track.kind == :voice and name_key(track.name) == key
  }

  claim every _, track in tracks { track.kind != :voice or result.has(name_key(track.name)) }

  var voices = Map<Text, Id>()
  for id, track in tracks {
    key = name_key(track.name)
    if track.kind == :voice and not voices.has(key) { voices[key] = id }
  }

  voices
}

// Returns none if the cue's speaker has no track yet.
pub fn track_for(cue: Cue, selected: Id, voices: Map<Text, Id>) -> Id? {
  voices.get(name_key(cue.speaker else return selected))
}

// Makes a track for each speaker who has none.
pub fn add_speakers(edit project: Project, cues: [Cue]) {
  claim identical(project.points, old project.points)
  claim identical(project.clips, old project.clips) and keeps_settings(old project, project)
  claim has_speakers(project.tracks, cues)
  claim if has_speakers(old project.tracks, cues) { identical(project, old project) }

  var voices = voices_by_name(project.tracks)
  for at, cue in cues {
    invariant has_speakers(project.tracks, cues[..at]) and keeps_settings(old project, project)
    invariant every key, id in voices {
      project.tracks.get(id) is some(track) and track.kind == :voice and name_key(track.name) == key
    }

    speaker = cue.speaker else continue
    if voices.has(name_key(speaker)) { continue }
    id = arrange.add_track(edit project, :voice)
    project.rename_track(id, speaker)
    voices[name_key(speaker)] = id
  }
}
