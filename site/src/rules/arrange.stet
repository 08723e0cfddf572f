// Arranging tracks and clips. None of this touches a point that was placed by hand.
import ./passages { differs_only_in_cuts }
import ./project { Clip, Id, Kind, Project }
import ./units { Span, Time, latest_time }

pub const shortest_clip = 100

// The part of a clip that's held. `with_later` brings along all the later clips of the same kind.
pub type Grip = whole | with_later | start | end

// The tracks are as they were, and so is every clip but the one that changed and the one that's
// new.
spec fn keeps_the_rest(before: Project, after: Project, changed: Id?, added: Id?) -> Bool {
  identical(after.tracks, before.tracks)
    and (if added is some(id) { not before.clips.has(id) })
    and every id: Id {
      changed == id or added == id or after.clips.get(id) == before.clips.get(id)
    }
}

// The project has a clip with these times, and with the original's track, name, loudness and extra
// dip.
spec fn has_retimed(project: Project, id: Id, original: Clip, start: Int, end: Int) -> Bool {
  project.clips.get(id) is some(clip)
    and clip.track == original.track
    and clip.name == original.name
    and clip.loudness == original.loudness
    and clip.extra_dip == original.extra_dip
    and clip.span.start == start
    and clip.span.end == end
}

// Whether moving the clip `id` by this grip moves the clip `other`.
spec fn is_carried(project: Project, id: Id, grip: Grip, other: Id) -> Bool {
  project.clips.get(id) is some(held)
    and project.clips.get(other) is some(clip)
    and (other == id
      or (grip == :with_later
        and clip.span.start >= held.span.start
        and project.tracks.get(clip.track)?.kind == project.tracks.get(held.track)?.kind))
}

// Whether a clip that has been moved by `shift` is at the end of the timeline that stopped it from
// going all of the `distance`.
spec fn is_stopped(span: Span, shift: Int, distance: Int) -> Bool {
  (distance < shift <= 0 and span.start + shift == 0)
    or (0 <= shift < distance and span.end + shift == latest_time)
}

// Goes as much of the `distance` as there's room for.
pub fn move_clip(edit project: Project, id: Id, grip: Grip, distance: Int) {
  claim identical(project.points, old project.points)
  claim identical(project.tracks, old project.tracks)
  claim every other: Id {
    is_carried(old project, id, grip, other)
      or project.clips.get(other) == (old project).clips.get(other)
  }

  // A trim moves one edge, and never leaves a clip too short unless it was already.
  claim if (old project).clips.get(id) is some(held) {
    Span { start, end } = held.span
    least = min(shortest_clip, end - start)
    match grip {
      :start => has_retimed(project, id, held, max(0, min(start + distance, end - least)), end)
      :end =>
        has_retimed(project, id, held, start, min(latest_time, max(end + distance, start + least)))
      :whole | :with_later => project.clips.has(id)
    }
  }

  // A move takes all of its clips equally far, which is all the way unless one is stopped.
  claim if grip is :whole | :with_later
      and (old project).clips.get(id) is some(held)
      and project.clips.get(id) is some(moved) {
    shift = moved.span.start - held.span.start
    (every other, clip in (old project).clips {
      if is_carried(old project, id, grip, other) {
        has_retimed(project, other, clip, clip.span.start + shift, clip.span.end + shift)
      }
    })
      and (shift == distance or any other, clip in (old project).clips {
        is_carried(old project, id, grip, other) and is_stopped(clip.span, shift, distance)
      })
  }

  clip = copy (project.clips.get(id) else return)
  Span { start, end } = clip.span
  least = min(shortest_clip, end - start)
  match grip {
    :whole => slide(edit project, Map.of([id], only => (only, clip)), distance)
    :with_later => slide(edit project, from_here_on(project, clip), distance)
    :start => project.set_span(id, Span { start: (start + distance).clamp(0, end - least), end })
    :end =>
      project.set_span(id, Span { start, end: (end + distance).clamp(start + least, latest_time) })
  }
}

fn from_here_on(project: Project, first: Clip) -> Map<Id, Clip> {
  kind = project.tracks.get(first.track)?.kind
  project.clips.filter(
    (_, clip) => clip.span.start >= first.span.start
      and project.tracks.get(clip.track)?.kind == kind
  )
}

// The clips all stop when one of them reaches an end of the timeline, so their pauses don't change.
fn allowed_distance(clips: Map<Id, Clip>, distance: Int) -> Int {
  claim result == distance or any _, clip in clips { is_stopped(clip.span, result, distance) }

  var allowed = distance
  for _, clip in clips {
    allowed = allowed.clamp(-clip.span.start, latest_time - clip.span.end)
  }

  allowed
}

fn slide(edit project: Project, clips: Map<Id, Clip>, distance: Int) {
  proved require every id, clip in clips { project.clips.get(id) == clip }
  spec shift = allowed_distance(clips, distance)
  claim every id: Id {
    clips.has(id) or project.clips.get(id) == (old project).clips.get(id)
  }

  claim every id, clip in clips {
    has_retimed(project, id, clip, clip.span.start + shift, clip.span.end + shift)
  }

  allowed = allowed_distance(clips, distance)
  for id, clip in clips {
    invariant every other: Id {
      if clips.get(other) is some(moved) and not _rest.has(other) {
        has_retimed(project, other, moved, moved.span.start + allowed, moved.span.end + allowed)
      } else {
        project.clips.get(other) == (old project).clips.get(other)
      }
    }

    project.set_span(id, Span { start: clip.span.start + allowed, end: clip.span.end + allowed })
  }
}

// Each track that was there has the same name, kind and timing, and gives way as it did to the
// rest.
pub spec fn keeps_settings(before: Project, after: Project) -> Bool {
  every id, track in before.tracks {
    after.tracks.get(id) is some(now)
      and now.name == track.name
      and now.kind == track.kind
      and now.timing == track.timing
      and every leader, _ in before.tracks {
        now.gives_way_to.get(leader) == track.gives_way_to.get(leader)
      }
  }
}

// Music starts out giving way to every voice and effect, whichever of them is added first.
pub fn add_track(edit project: Project, kind: Kind) -> Id {
  claim identical(project.points, old project.points)
  claim identical(project.clips, old project.clips) and keeps_settings(old project, project)
  claim not (old project).tracks.has(result) and project.tracks.get(result)?.kind == kind
  claim every id, _ in project.tracks { id == result or (old project).tracks.has(id) }

  others = copy project.tracks
  id = project.add_track(numbered(kind.label, others.values().map(track => track.name)), kind)
  for other_id, other in others {
    if kind == :music and other.kind != :music {
      project.set_depth(id, other_id, other.kind.usual_depth)
    }

    if kind != :music and other.kind == :music { project.set_depth(other_id, id, kind.usual_depth) }
  }

  id
}

pub fn add_clip(edit project: Project, track: Id, start: Time) -> Id? {
  claim identical(project.points, old project.points)
  claim keeps_the_rest(old project, project, none, result)
  claim (result is not none) == (old project).tracks.has(track)
  claim if result is some(added) and project.tracks.get(track) is some(owner) {
    project.clips.get(added) is some(clip)
      and clip.track == track
      and clip.loudness == owner.kind.usual_loudness
      and clip.extra_dip == 0
      and clip.span.length() == owner.kind.usual_length
      and clip.span.start == min(start, latest_time - owner.kind.usual_length)
      and every _, other in (old project).clips { other.name != clip.name }
  }

  kind = try project.tracks.get(track)?.kind
  name = numbered("Clip", project.clips.values().map(clip => clip.name))
  project.add_clip(Clip {
    track,
    name,
    span: span_from(start, kind.usual_length),
    loudness: kind.usual_loudness,
  })
}

// The copy starts where the clip ends.
pub fn duplicate_clip(edit project: Project, id: Id) -> Id? {
  claim identical(project.points, old project.points)
  claim keeps_the_rest(old project, project, none, result)
  claim (result is not none) == (old project).clips.has(id)
  claim if result is some(added) and (old project).clips.get(id) is some(original) {
    start = min(original.span.end, latest_time - original.span.length())
    has_retimed(project, added, original, start, start + original.span.length())
  }

  clip = copy (try project.clips.get(id))
  project.add_clip(Clip { ..clip, span: span_from(clip.span.end, clip.span.length()) })
}

// Returns the second part, or none if either part would be too short.
pub fn split_clip(edit project: Project, id: Id, time: Time) -> Id? {
  claim differs_only_in_cuts(old project, project)
  claim (result is not none)
    == ((old project).clips.get(id) is some(original)
      and original.span.start + shortest_clip <= time <= original.span.end - shortest_clip)
  claim if result is none { identical(project, old project) }
  claim if result is some(added) and (old project).clips.get(id) is some(original) {
    keeps_the_rest(old project, project, id, added)
      and has_retimed(project, id, original, original.span.start, time)
      and has_retimed(project, added, original, time, original.span.end)
  }

  clip = copy (try project.clips.get(id))
  Span { start, end } = clip.span
  if min(time - start, end - time) < shortest_clip { return none }
  project.set_span(id, Span { start, end: time })
  project.add_clip(Clip { ..clip, span: Span { start: time, end } })
}

// It starts earlier if it would run off the timeline.
fn span_from(start: Time, length: Time) -> Span {
  end = min(start + length, latest_time)
  Span { start: end - length, end }
}

fn numbered(noun: Str, taken: [Text]) -> Text {
  var number = 1
  while taken.has("{noun} {number}") { number += 1 }
  "{noun} {number}"
}
