// Arranging tracks and clips. None of this touches a point that was placed by hand.
import ./passages { is_recut }
import ./project { Clip, Id, Kind, Project }
import ./units { Span, Time, latest_time }

pub const shortest_clip = 100

// The part of a clip that's held. `with_later` brings along all the later clips of the same kind.
pub type Grip = whole | with_later | start | end

// Goes as much of the `distance` as there's room for.
pub fn move_clip(edit project: Project, id: Id, grip: Grip, distance: Int) {
  claim identical(project.points, old project.points)

  clip = copy (project.clips.get(id) else return)
  Span { start, end } = clip.span
  least = min(shortest_clip, end - start)
  match grip {
    :whole => slide(edit project, Map.of([id], only => (only, clip)), distance)
    :with_later => slide(edit project, from_here_on(project, clip), distance)
    :start => project.set_span(id, Span { start: (start + distance).clamp(0, end - least), end })
    :end =>
      project.set_span(id, Span { start, end: (end + distance).clamp(start + least, latest_time) })
  }
}

fn from_here_on(project: Project, first: Clip) -> Map<Id, Clip> {
  kind = project.tracks.get(first.track)?.kind
  project.clips.filter(
    (_, clip) => clip.span.start >= first.span.start
      and project.tracks.get(clip.track)?.kind == kind
  )
}

// The clips all stop when one of them reaches an end of the timeline, so their pauses don't change.
fn slide(edit project: Project, clips: Map<Id, Clip>, distance: Int) {
  var allowed = distance
  for _, clip in clips {
    allowed = allowed.clamp(-clip.span.start, latest_time - clip.span.end)
  }

  for id, clip in clips {
    project.set_span(id, Span { start: clip.span.start + allowed, end: clip.span.end + allowed })
  }
}

// Music starts out giving way to every voice and effect, whichever of them is added first.
pub fn add_track(edit project: Project, kind: Kind) -> Id {
  claim identical(project.points, old project.points)

  others = copy project.tracks
  id = project.add_track(numbered(kind.label, others.values().map(track => track.name)), kind)
  for other_id, other in others {
    if kind == :music and other.kind != :music {
      project.set_depth(id, other_id, other.kind.usual_depth)
    }

    if kind != :music and other.kind == :music { project.set_depth(other_id, id, kind.usual_depth) }
  }

  id
}

pub fn add_clip(edit project: Project, track: Id, start: Time) -> Id? {
  claim identical(project.points, old project.points)

  kind = try project.tracks.get(track)?.kind
  name = numbered("Clip", project.clips.values().map(clip => clip.name))
  project.add_clip(Clip {
    track,
    name,
    span: span_from(start, kind.usual_length),
    loudness: kind.usual_loudness,
  })
}

// The copy starts where the clip ends.
pub fn duplicate_clip(edit project: Project, id: Id) -> Id? {
  claim identical(project.points, old project.points)

  clip = copy (try project.clips.get(id))
  project.add_clip(Clip { ..clip, span: span_from(clip.span.end, clip.span.length()) })
}

// Returns the second part, or none if either part would be too short.
pub fn split_clip(edit project: Project, id: Id, time: Time) -> Id? {
  claim is_recut(old project, project)

  clip = copy (try project.clips.get(id))
  Span { start, end } = clip.span
  if min(time - start, end - time) < shortest_clip { return none }
  project.set_span(id, Span { start, end: time })
  project.add_clip(Clip { ..clip, span: Span { start: time, end } })
}

// It starts earlier if it would run off the timeline.
fn span_from(start: Time, length: Time) -> Span {
  end = min(start + length, latest_time)
  Span { start: end - length, end }
}

fn numbered(noun: Str, taken: [Text]) -> Text {
  var number = 1
  while taken.has("{noun} {number}") { number += 1 }
  "{noun} {number}"
}
