// All that shapes one track's curve, once its pauses have been found and bridged.
import ./curve { Point, level_at }
import ./dips { Dip, Timing, bridged, depth_at, short_pauses }
import ./units { Span, Time }
import ./waits { is_near, is_one_wait }

// `all_dips` are the passages' own, bridged, and the extra ones within them.
pub data Plan { all_dips: List<Dip>, pauses: List<Span>, timing: Timing, by_hand: List<Point> }

// The pauses lie between `passage_dips`. The extra dips only go deeper.
pub fn Plan.new(passage_dips: [Dip], extra_dips: [Dip], timing: Timing, by_hand: [Point]) -> Plan {
  Plan {
    all_dips: bridged(passage_dips, timing.hold) + extra_dips,
    pauses: short_pauses(passage_dips, timing.hold),
    timing,
    by_hand,
  }
}

// The hand-drawn level less the deepest dip, which is where the track would be if no rise waited.
pub spec fn Plan.wanted_at(self, time: Time) -> Int {
  level_at(@by_hand, time) - depth_at(@all_dips, @timing, time)
}

// How far a point is below that.
pub spec fn Plan.lag_of(self, point: Point) -> Int { @wanted_at(point.time) - point.level }

// Whether `time` is in a short pause or the fade after it, where a rise may be waiting.
pub spec fn Plan.waits_at(self, time: Time) -> Bool { is_near(@pauses, @timing.fade_up, time) }

// A rise may be waiting at `time`, and throughout that wait the wanted level is at least `floor`.
pub spec fn Plan.is_floor_of_wait(self, time: Time, floor: Int) -> Bool {
  @waits_at(time) and every moment: Time {
    if is_one_wait(@pauses, @timing.fade_up, moment, time) { @wanted_at(moment) >= floor }
  }
}
