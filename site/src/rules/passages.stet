// Clips on one track that touch or overlap are one unbroken passage, whatever their loudness. So a
// passage depends only on when its track sounds, and not on where the clips are cut.
import ./project { Clip, Id, Project, Track }
import ./spans { are_apart, cover_is_unique, covers, merged }
import ./units { Depth, Span, Time, decibel }

pub spec fn sounds_at(project: Project, track: Id, time: Int) -> Bool {
  any _, clip in project.clips {
    clip.track == track and clip.span.start <= time < clip.span.end
  }
}

pub spec fn passage_starts_at(project: Project, track: Id, time: Int) -> Bool {
  not sounds_at(project, track, time - 1) and sounds_at(project, track, time)
}

pub spec fn passage_ends_at(project: Project, track: Id, time: Int) -> Bool {
  sounds_at(project, track, time - 1) and not sounds_at(project, track, time)
}

// The pause begins where a passage on this track ends, and is over by the time it sounds again.
pub spec fn begins_pause(project: Project, track: Id, pause: Span) -> Bool {
  passage_ends_at(project, track, pause.start) and every time: Int {
    if pause.has(time) { not sounds_at(project, track, time) }
  }
}

// Whether this is a pause, shorter than the hold, between two passages that the track gives way to.
pub spec fn must_bridge(project: Project, track: Track, pause: Span) -> Bool {
  pause.length() < track.timing.hold
    and (any leader, _ in track.gives_way_to { begins_pause(project, leader, pause) })
    and (any leader, _ in track.gives_way_to { passage_starts_at(project, leader, pause.end) })
}

// Whether `time` is in such a pause or the fade after it, where a rise may be waiting.
pub spec fn may_wait_at(project: Project, track: Track, time: Int) -> Bool {
  any pause: Span {
    must_bridge(project, track, pause) and pause.start < time < pause.end + track.timing.fade_up
  }
}

// How far a track has to dip for a clip, if it gives way to the clip's track by `usual`.
pub spec fn asks_for(clip: Clip, usual: Depth) -> Depth {
  min(usual + clip.extra_dip, 40 * decibel)
}

// Of the clips that the track gives way to, none that's within a fade of `time` asks for more than
// `limit`.
pub spec fn asks_at_most(project: Project, track: Track, time: Int, limit: Int) -> Bool {
  every _, clip in project.clips {
    if track.gives_way_to.get(clip.track) is some(depth) and track.timing.reaches(clip.span, time) {
      asks_for(clip, depth) <= limit
    }
  }
}

// Nothing that the track gives way to sounds in this stretch, which is at least as long as the
// hold.
pub spec fn is_long_pause(project: Project, track: Track, pause: Span) -> Bool {
  pause.length() >= track.timing.hold and every _, clip in project.clips {
    not track.gives_way_to.has(clip.track)
      or clip.span.end <= pause.start
      or pause.end <= clip.span.start
  }
}

pub spec fn sounds_with(project: Project, track: Id, time: Int, extra_dip: Int) -> Bool {
  any _, clip in project.clips {
    clip.track == track and clip.span.start <= time < clip.span.end and clip.extra_dip == extra_dip
  }
}

// The track sounds at the same moments in both projects, and with the same extra dips.
pub spec fn sounds_alike(one: Project, other: Project, track: Id) -> Bool {
  every time: Int {
    sounds_at(one, track, time) == sounds_at(other, track, time) and every extra_dip: Int {
      sounds_with(one, track, time, extra_dip) == sounds_with(other, track, time, extra_dip)
    }
  }
}

// The projects have the same tracks and points, and each track sounds alike in both.
pub spec fn differs_only_in_cuts(one: Project, other: Project) -> Bool {
  identical(one.tracks, other.tracks)
    and identical(one.points, other.points)
    and every track: Id { sounds_alike(one, other, track) }
}

pub fn passages(project: Project, track: Id) -> List<Span> {
  claim are_apart(result)
  claim every time: Int { covers(result, time) == sounds_at(project, track, time) }
  claim every time: Int {
    passage_starts_at(project, track, time) == any passage in result { passage.start == time }
  }

  claim every time: Int {
    passage_ends_at(project, track, time) == any passage in result { passage.end == time }
  }

  claim every _, clip in project.clips {
    clip.track != track or any passage in result { passage.contains(clip.span) }
  }

  merged(spans_on(project, track))
}

fn spans_on(project: Project, track: Id) -> List<Span> {
  claim every time: Int { covers(result, time) == sounds_at(project, track, time) }
  claim every _, clip in project.clips { clip.track != track or result.has(clip.span) }

  project.clips_on(track).map(clip => clip.span)
}

// A track that has fallen silent stays so until one of its passages starts.
pub proof fn silent_until_a_start(project: Project, track: Id, pause: Span) {
  require passage_ends_at(project, track, pause.start)
  claim begins_pause(project, track, pause) == every time: Time {
    if pause.has(time) { not passage_starts_at(project, track, time) }
  }

  decreases pause.end

  if pause.length() > 1 {
    silent_until_a_start(project, track, Span { ..pause, end: pause.end - 1 })
  }
}

pub proof fn same_passages(one: Project, other: Project, track: Id) {
  require sounds_alike(one, other, track)
  claim passages(one, track) == passages(other, track)

  cover_is_unique(passages(one, track), passages(other, track))
}
