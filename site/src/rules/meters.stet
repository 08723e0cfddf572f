// How loud each track and the whole mix are at some moment.
import ./curve { level_at }
import ./mix { Lane }
import ./project { Clip }
import ./units { Time, decibel, gain, silence }

// Where a track's own clips overlap, the loudest is the one that plays.
pub fn clip_at(lane: Lane, time: Time) -> Clip? {
  var loudest: Clip? = none
  for _, clip in lane.clips {
    if clip.span.has(time) and clip.loudness >= (loudest?.loudness else silence) { loudest = clip }
  }

  loudest
}

// How loud the track is once its volume has been applied, or none between clips.
pub fn heard_at(lane: Lane, time: Time) -> Int? {
  (try clip_at(lane, time)).loudness + level_at(lane.volume, time)
}

// Unrelated sounds add by their power, so two that are equally loud make 3 dB more than one.
pub fn total_at(lanes: [Lane], time: Time) -> Int? {
  levels = lanes.filter_map(lane => heard_at(lane, time))
  if levels.is_empty() { return none }
  power = levels.sum(level => gain(level) * gain(level))
  (10.0 * power.log10() * F64(decibel)).round().to_int()
}
