// Puts a file's cues on the voice tracks, in place of the clips that were there.
import ./project { Clip, Id, Kind, Project }
import ./speakers { add_speakers, track_for, voices_by_name }
import ./subtitles { Cue }
import ./units { Span, latest_time }

// Whether every cue is on the timeline once it's been shifted.
pub fn fits(cues: [Cue], shift: Int) -> Bool {
  cues.all(cue => -cue.start <= shift <= latest_time - cue.end)
}

// What an import would do to a track that gets cues.
pub data Change { key track: Id, name: Text, is_new: Bool, loses: Int, gets: Int }

pub fn changes(project: Project, selected: Id, cues: [Cue]) -> List<Change> {
  var cast = copy project
  add_speakers(edit cast, cues)
  voices = voices_by_name(cast.tracks)
  targets = cues.map(cue => track_for(cue, selected, voices))
  cast.tracks
    .map((id, track) => Change {
      track: id,
      name: track.name,
      is_new: not project.tracks.has(id),
      loses: project.clips_on(id).size,
      gets: targets.count(target => target == id),
    })
    .filter(change => change.gets > 0)
}

pub fn import_cues(edit project: Project, selected: Id, cues: [Cue], shift: Int) {
  require fits(cues, shift)
  claim identical(project.points, old project.points)

  add_speakers(edit project, cues)
  voices = voices_by_name(project.tracks)
  wanted = cues.map(cue => Clip {
    track: track_for(cue, selected, voices) else panic("each speaker has a track by now"),
    name: cue.name,
    span: Span { start: cue.start + shift, end: cue.end + shift },
    loudness: Kind.voice.usual_loudness,
  })

  for track in project.tracks.keys() {
    recut_track(edit project, track, wanted.filter(clip => clip.track == track))
  }
}

fn recut_track(edit project: Project, track: Id, wanted: [Clip]) {
  before = project.clips_on(track).sorted_by(clip => line_of(clip))
  after = wanted.sorted_by(clip => line_of(clip))

  // The same lines would get the same loudness, and new ids alone would be a step for Undo.
  is_same = after.map(clip => line_of(clip)) == before.map(clip => line_of(clip))
  if after.is_empty() or is_same { return }
  project.replace_clips(track, with_loudness_of(before, after))
}

// What a clip takes from its cue.
fn line_of(clip: Clip) -> (Int, Int, Text) { (clip.span.start, clip.span.end, clip.name) }

// The first clip of each name takes the loudness of the first earlier one, and so on.
fn with_loudness_of(earlier: [Clip], clips: [Clip]) -> List<Clip> {
  namesakes = earlier.group_by(clip => clip.name)
  var matched = List<Clip>(), seen = Map<Text, Int>()
  for clip in clips {
    rank = seen.get(clip.name) else 0
    loudness = namesakes.get(clip.name)?.get(rank)?.loudness else clip.loudness
    matched.push(Clip { ..clip, loudness })
    seen[clip.name] = rank + 1
  }

  matched
}
