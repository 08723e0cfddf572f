// What it does to a project to move a clip, or one of its edges.
import ./project { Clip, Id, Project }
import ./units { Span, latest_time }

pub const shortest_clip = 100

// The part of a clip that's held. `with_later` brings along all the later clips of the same kind.
pub type Grip = whole | with_later | start | end

// Goes as much of the `distance` as there's room for.
pub fn move_clip(edit project: Project, id: Id, grip: Grip, distance: Int) {
  claim identical(project.points, old project.points)

  clip = copy (project.clips.get(id) else return)
  Span { start, end } = clip.span
  least = min(shortest_clip, end - start)
  match grip {
    :whole => slide(edit project, Map.of([id], only => (only, clip)), distance)
    :with_later => slide(edit project, from_here_on(project, clip), distance)
    :start => project.set_span(id, Span { start: (start + distance).clamp(0, end - least), end })
    :end =>
      project.set_span(id, Span { start, end: (end + distance).clamp(start + least, latest_time) })
  }
}

fn from_here_on(project: Project, first: Clip) -> Map<Id, Clip> {
  kind = project.tracks.get(first.track)?.kind
  project.clips.filter(
    (_, clip) => clip.span.start >= first.span.start
      and project.tracks.get(clip.track)?.kind == kind
  )
}

// The clips all stop when one of them reaches an end of the timeline, so their pauses don't change.
fn slide(edit project: Project, clips: Map<Id, Clip>, distance: Int) {
  var allowed = distance
  for _, clip in clips {
    allowed = allowed.clamp(-clip.span.start, latest_time - clip.span.end)
  }

  for id, clip in clips {
    project.set_span(id, Span { start: clip.span.start + allowed, end: clip.span.end + allowed })
  }
}
