// Puts a file's cues on the voice tracks, in place of the clips that were there.
import ./arrange { keeps_settings }
import ./project { Clip, Id, Kind, Project, Track }
import ./speakers { add_speakers, has_speakers, is_voice_called, track_for, voices_by_name }
import ./subtitles { Cue }
import ./units { Span, decibel, latest_time }

// Whether every cue is on the timeline once it's been shifted.
pub fn fits(cues: [Cue], shift: Int) -> Bool {
  cues.all(cue => -cue.start <= shift <= latest_time - cue.end)
}

// What an import would do to a track that gets cues.
pub data Change { key track: Id, name: Text, is_new: Bool, loses: Int, gets: Int }

pub fn changes(project: Project, selected: Id, cues: [Cue]) -> List<Change> {
  var cast = copy project
  add_speakers(edit cast, cues)
  voices = voices_by_name(cast.tracks)
  targets = cues.map(cue => track_for(cue, selected, voices))
  cast.tracks
    .map((id, track) => Change {
      track: id,
      name: track.name,
      is_new: not project.tracks.has(id),
      loses: project.clips_on(id).size,
      gets: targets.count(target => target == id),
    })
    .filter(change => change.gets > 0)
}

pub fn import_cues(edit project: Project, selected: Id, cues: [Cue], shift: Int) {
  require fits(cues, shift) and project.tracks.has(selected)
  claim identical(project.points, old project.points) and keeps_settings(old project, project)

  // A track that gets no cue has just the clips that it had.
  claim every track: Id {
    if every cue in cues {
      track_for(cue, selected, voices_by_name(project.tracks)) != track
    } {
      project.clips_on(track) == (old project).clips_on(track)
    }
  }

  // Any other has one clip for each of its cues. So a second import changes nothing.
  claim is_imported(project, selected, cues, shift)
  claim if is_imported(old project, selected, cues, shift) { identical(project, old project) }

  add_speakers(edit project, cues)
  place(edit project, clips_for(project.tracks, selected, cues, shift))
}

spec fn is_imported(project: Project, selected: Id, cues: [Cue], shift: Int) -> Bool {
  fits(cues, shift)
    and project.tracks.has(selected)
    and has_speakers(project.tracks, cues)
    and clips_for(project.tracks, selected, cues, shift) returns _
    and every track, _ in project.tracks {
      has_its_lines(project, track, clips_for(project.tracks, selected, cues, shift))
    }
}

// If any of the clips are for this track, it has one with the times and name of each, and no more.
spec fn has_its_lines(project: Project, track: Id, wanted: [Clip]) -> Bool {
  lines = wanted.filter(clip => clip.track == track).map(line_of)
  lines.is_empty() or is_permutation(project.clips_on(track).map(line_of), lines)
}

fn clips_for(tracks: Map<Id, Track>, selected: Id, cues: [Cue], shift: Int) -> List<Clip> {
  require fits(cues, shift) and tracks.has(selected)
  proved require has_speakers(tracks, cues)
  claim result.size == cues.size and every i, clip in result {
    line_of(clip) == (cues[i].start + shift, cues[i].end + shift, cues[i].name)
      and clip.loudness == -16 * decibel
      and clip.extra_dip == 0
      and track_for(cues[i], selected, voices_by_name(tracks)) == clip.track
      and tracks.get(clip.track) is some(track)
      and if cues[i].speaker is some(speaker) {
        is_voice_called(track, speaker)
      } else {
        clip.track == selected
      }
  }

  voices = voices_by_name(tracks)
  cues.map(cue => Clip {
    track: track_for(cue, selected, voices) else panic("each speaker has a track by now"),
    name: cue.name,
    span: Span { start: cue.start + shift, end: cue.end + shift },
    loudness: Kind.voice.usual_loudness,
  })
}

fn place(edit project: Project, wanted: [Clip]) {
  claim identical(project.points, old project.points)
    and identical(project.tracks, old project.tracks)
  claim every track: Id {
    if every clip in wanted { clip.track != track } {
      project.clips_on(track) == (old project).clips_on(track)
    }
  }

  claim every track, _ in project.tracks { has_its_lines(project, track, wanted) }
  claim if every track, _ in project.tracks { has_its_lines(old project, track, wanted) } {
    identical(project, old project)
  }

  for track in project.tracks.keys() { recut_track(edit project, track, wanted) }
}

fn recut_track(edit project: Project, track: Id, wanted: [Clip]) {
  proved require project.tracks.has(track)
  claim identical(project.points, old project.points)
    and identical(project.tracks, old project.tracks)
  claim every other: Id {
    other == track or project.clips_on(other) == (old project).clips_on(other)
  }

  claim has_its_lines(project, track, wanted)
  claim if has_its_lines(old project, track, wanted) { identical(project, old project) }

  (before, after) = (project.clips_on(track), wanted.filter(clip => clip.track == track))

  // The same lines would get the same levels, and new ids alone would be a step for Undo.
  if after.is_empty() or after.map(line_of).sorted() == before.map(line_of).sorted() { return }
  in_order = after.sorted_by(line_of)
  recut = with_levels_of(before.sorted_by(line_of), in_order)
  prove recut.map(line_of) == in_order.map(line_of)
  proof permutation_map(in_order, wanted.filter(clip => clip.track == track), line_of)
  project.replace_clips(track, recut)
}

// What a clip takes from its cue.
fn line_of(clip: Clip) -> (Int, Int, Text) { (clip.span.start, clip.span.end, clip.name) }

// The first clip of each name takes the loudness and the extra dip of the first earlier one, and so
// on.
fn with_levels_of(earlier: [Clip], clips: [Clip]) -> List<Clip> {
  claim result.size == clips.size and every i, clip in result { clip == heir_of(earlier, clips, i) }

  namesakes = earlier.group_by(clip => clip.name)
  var matched = List<Clip>(), seen = Map<Text, Int>()
  for at, clip in clips {
    invariant every name: Text {
      (seen.get(name) else 0) == clips[..at].count(other => other.name == name)
    }

    invariant matched.size == at and every i in 0..at { matched[i] == heir_of(earlier, clips, i) }

    rank = seen.get(clip.name) else 0
    source = namesakes.get(clip.name)?.get(rank) else clip
    matched.push(Clip { ..clip, loudness: source.loudness, extra_dip: source.extra_dip })
    seen[clip.name] = rank + 1
  }

  matched
}

spec fn heir_of(earlier: [Clip], clips: [Clip], at: Int) -> Clip {
  require 0 <= at < clips.size

  rank = clips[..at].count(other => other.name == clips[at].name)
  namesake = earlier.filter(other => other.name == clips[at].name).get(rank) else return clips[at]
  Clip { ..clips[at], loudness: namesake.loudness, extra_dip: namesake.extra_dip }
}
