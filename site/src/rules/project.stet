// All that the person has made. The dips aren't stored here. They're worked out from it afresh,
// so there's nothing for a recalculation to overwrite.
import json { Json }
import ./dips { Timing }
import ./units { Depth, Loudness, Offset, Span, Time, deepest_dip }

// `usual_depth` is how far another track gives way to this kind, until the person says otherwise.
pub table Kind | label: Str | usual_loudness: Loudness | usual_length: Time | usual_depth: Depth {
  voice        | "Voice"    | -16_000                  | 3000               | 12_000
  effect       | "Effect"   | -18_000                  | 1000               | 5000
  music        | "Music"    | -16_000                  | 20_000             | 6000
}

pub type Id = Int

// Each id is a track, a clip or a point, so a file that has used more than this wasn't saved here.
const most_ids = 1_000_000_000_000

pub data Track {
  name: Text,
  kind: Kind,
  timing: Timing = Timing {},
  gives_way_to: Map<Id, Depth> = Map(),
}

// A track that gives way to the clip's track dips for this clip by `extra_dip` more than usual.
pub data Clip { track: Id, name: Text, span: Span, loudness: Loudness, extra_dip: Depth = 0 }

// How far a track dips for this clip, if it gives way to the clip's track by `usual`.
pub fn Clip.deepen(self, usual: Depth) -> Depth { min(usual + @extra_dip, deepest_dip) }

pub data HandPoint { track: Id, time: Time, offset: Offset }

fn HandPoint.clashes_with(self, other: HandPoint) -> Bool {
  @track == other.track and @time == other.time
}

pub type Project {
  pub readonly tracks: Map<Id, Track> = Map(),
  pub readonly clips: Map<Id, Clip> = Map(),
  pub readonly points: Map<Id, HandPoint> = Map(),
  next_id: Id,
}
  // A point that was placed by hand changes only if the person moves it, or deletes it or its
  // track.
  claim every method except [add_point, move_point, remove_point, remove_track] {
    identical(@points, old @points)
  }
  // allow(slow-guard): points are placed one at a time by hand, so there are few of them.
  claim every id, point in @points {
    every other_id, other in @points { id == other_id or not point.clashes_with(other) }
  }
  claim every id, track in @tracks { id < @next_id and not track.gives_way_to.has(id) }
  claim every id, clip in @clips { id < @next_id and @tracks.has(clip.track) }
  claim every id, point in @points { id < @next_id and @tracks.has(point.track) }

pub Project is Json

pub fn Project.new() -> Project { Project { next_id: 1 } }

// Returns none unless the text is a project as this page saves them.
pub fn Project.from_file(text: Str) -> Project? {
  opened = json.decode_strict<Project>(text) catch _ { return none }
  if opened.next_id <= most_ids { opened } else { none }
}

// The tracks as they're shown, with the voices first and the music last.
pub fn Project.track_order(self) -> List<Id> {
  claim every id: Id { result.has(id) == @tracks.has(id) }
  claim every later in 0..result.size {
    every earlier in 0..later { result[earlier] != result[later] }
  }

  @tracks.keys().sorted_by(id => Int(@tracks[id].kind))
}

// When the last clip or point is over.
pub fn Project.end(self) -> Time {
  max(
    @clips.values().map(clip => clip.span.end).max() else 0,
    @points.values().map(point => point.time).max() else 0,
  )
}

pub fn Project.clips_on(self, track: Id) -> List<Clip> {
  @clips.values().filter(clip => clip.track == track)
}

pub fn Project.point_at(self, track: Id, time: Time) -> Id? {
  @points.filter((_, point) => point.track == track and point.time == time).keys().first()
}

pub fn Project.add_track(edit self, name: Str, kind: Kind) -> Id {
  @tracks[@next_id] = Track { name, kind }
  @next_id += 1
  @next_id - 1
}

pub fn Project.rename_track(edit self, id: Id, name: Str) {
  if edit @tracks.get(id) is some(track) { track.name = name }
}

pub fn Project.set_timing(edit self, id: Id, timing: Timing) {
  if edit @tracks.get(id) is some(track) { track.timing = timing }
}

// Says how far track `id` gives way to `leader`, where none is not at all.
pub fn Project.set_depth(edit self, id: Id, leader: Id, depth: Depth?) {
  if id == leader or not @tracks.has(leader) { return }
  edit track = @tracks.get(id) else return
  match depth {
    some(amount) => track.gives_way_to[leader] = amount
    none => track.gives_way_to.retain((other, _) => other != leader)
  }
}

pub fn Project.remove_track(edit self, id: Id) {
  claim not @tracks.has(id)
  claim every other, point in old @points { point.track == id or @points.get(other) == point }
  claim every other, clip in old @clips { clip.track == id or @clips.get(other) == clip }

  @tracks.retain((other, _) => other != id)
  @clips.retain((_, clip) => clip.track != id)
  @points.retain((_, point) => point.track != id)
  for other in @tracks.keys() {
    if edit @tracks.get(other) is some(track) {
      track.gives_way_to.retain((leader, _) => leader != id)
    }
  }
}

// Returns none if the clip's track has gone.
pub fn Project.add_clip(edit self, take clip: Clip) -> ignorable Id? {
  if not @tracks.has(clip.track) { return none }
  @clips[@next_id] = clip
  @next_id += 1
  @next_id - 1
}

pub fn Project.rename_clip(edit self, id: Id, name: Str) {
  if edit @clips.get(id) is some(clip) { clip.name = name }
}

pub fn Project.set_span(edit self, id: Id, span: Span) {
  if edit @clips.get(id) is some(clip) { clip.span = span }
}

pub fn Project.set_loudness(edit self, id: Id, loudness: Loudness) {
  if edit @clips.get(id) is some(clip) { clip.loudness = loudness }
}

pub fn Project.set_extra_dip(edit self, id: Id, extra_dip: Depth) {
  claim identical(@tracks, old @tracks) and (old self).differs_only_in_extra_dip(self, id)
  claim if @clips.get(id) is some(clip) { clip.extra_dip == extra_dip }

  if edit @clips.get(id) is some(clip) { clip.extra_dip = extra_dip }
}

// The projects have the same clips, but for the extra dip of this one.
pub spec fn Project.differs_only_in_extra_dip(self, other: Project, changed: Id) -> Bool {
  every id: Id {
    if id == changed and @clips.get(id) is some(clip) and other.clips.get(id) is some(now) {
      now == Clip { ..clip, extra_dip: now.extra_dip }
    } else {
      @clips.get(id) == other.clips.get(id)
    }
  }
}

pub fn Project.remove_clip(edit self, id: Id) { @clips.retain((other, _) => other != id) }

pub fn Project.replace_clips(edit self, track: Id, clips: [Clip]) {
  proved require @tracks.has(track) and every clip in clips { clip.track == track }
  claim identical(@tracks, old @tracks) and @clips_on(track) == clips
  claim every other: Id { other == track or @clips_on(other) == old @clips_on(other) }
  claim every id, clip in old @clips { clip.track == track or @clips.get(id) == clip }

  spec entries = @clips.entry_list()
  @clips.retain((_, clip) => clip.track != track)
  prove every other: Id {
    @clips_on(other) == if other == track { [] } else { old @clips_on(other) }
  } by {
    clearing_keeps_others(entries, track, other)
  }

  for clip in clips {
    spec before = @clips.values()
    @add_clip(clip)
    prove @clips.values() == before + [clip]
  }
}

proof fn clearing_keeps_others(entries: [MapEntry<Id, Clip>], cleared: Id, track: Id) {
  claim entries
      .filter(entry => entry.value.track != cleared)
      .map(entry => entry.value)
      .filter(clip => clip.track == track)
    == if track == cleared {
      []
    } else {
      entries.map(entry => entry.value).filter(clip => clip.track == track)
    }

  if entries.size > 0 {
    clearing_keeps_others(entries[..entries.size - 1], cleared, track)
  }
}

// Returns none if the track has gone, or has a point at that time already.
pub fn Project.add_point(edit self, point: HandPoint) -> ignorable Id? {
  claim every id, other in old @points { @points.get(id) == other }
  claim if result is some(id) { @points.get(id) == point }
  claim every id, _ in @points { result == id or (old @points).has(id) }
  claim (result is not none)
    == (@tracks.has(point.track)
      and every _, other in old @points { other.track != point.track or other.time != point.time })

  if not @tracks.has(point.track) or @points.any((_, other) => other.clashes_with(point)) {
    return none
  }

  @points[@next_id] = point
  @next_id += 1
  @next_id - 1
}

// Returns false, and leaves the point where it was, if another is at that time.
pub fn Project.move_point(edit self, id: Id, time: Time, offset: Offset) -> ignorable Bool {
  claim every other, point in old @points { other == id or @points.get(other) == point }
  claim every other, _ in @points { (old @points).has(other) }
  claim if (old @points).get(id) is some(point) {
    @points.get(id) == if result { HandPoint { track: point.track, time, offset } } else { point }
      and result == every other_id, other in old @points {
        other_id == id or other.track != point.track or other.time != time
      }
  }

  moved = HandPoint { track: @points.get(id)?.track else return false, time, offset }
  if @points.any((other, point) => other != id and point.clashes_with(moved)) { return false }
  @points[id] = moved
  true
}

pub fn Project.remove_point(edit self, id: Id) {
  claim every other, point in old @points { other == id or @points.get(other) == point }
  claim every other, _ in @points { other != id and (old @points).has(other) }

  @points.retain((other, _) => other != id)
}
