// Which voice track each cue goes to.
import unicode { name_key }
import ./arrange
import ./project { Id, Project, Track }
import ./subtitles { Cue }

// The first voice track of each name, whatever its case.
pub fn voices_by_name(tracks: Map<Id, Track>) -> Map<Text, Id> {
  var voices = Map<Text, Id>()
  for id, track in tracks {
    key = name_key(track.name)
    if track.kind == :voice and not voices.has(key) { voices[key] = id }
  }

  voices
}

// Returns none if the cue's speaker has no track yet.
pub fn track_for(cue: Cue, selected: Id, voices: Map<Text, Id>) -> Id? {
  voices.get(name_key(cue.speaker else return selected))
}

// Makes a track for each speaker who has none.
pub fn add_speakers(edit project: Project, cues: [Cue]) {
  claim identical(project.points, old project.points)

  var voices = voices_by_name(project.tracks)
  for cue in cues {
    speaker = cue.speaker else continue
    if voices.has(name_key(speaker)) { continue }
    id = arrange.add_track(edit project, :voice)
    project.rename_track(id, speaker)
    voices[name_key(speaker)] = id
  }
}
