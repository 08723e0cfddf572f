// Finds the few dips that matter at some moment, without looking at all those of a long film.
import ./dips { Dip, Timing }
import ./units { Time, second }

const slot_length = 4 * second

// The timeline is cut into slots, and each lists the dips that have some part or fade in it.
pub type Nearby { slots: Map<Int, List<Dip>> }

pub fn Nearby.new(dips: [Dip], timing: Timing) -> Nearby {
  var slots = Map<Int, List<Dip>>()
  for dip in dips {
    first = max(dip.span.start - timing.fade_down, 0) / slot_length
    last = (dip.span.end + timing.fade_up) / slot_length
    for slot in first..last + 1 { slots.get_or_insert(slot, []).push(dip) }
  }

  Nearby { slots }
}

// Each dip that's under way at `time`, or that begins or ends just then, and perhaps a few others.
pub fn Nearby.at(self, time: Time) -> [Dip] {
  if @slots.get(time / slot_length) is some(dips) { dips } else { [] }
}
