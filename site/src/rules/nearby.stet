// Finds the few dips that matter at some moment, without looking at all those of a long film.
import ./dips { Dip, Timing, depth_at }
import ./units { Time, second }

const slot_length = 4 * second

// The timeline is cut into slots, and each lists the dips that have some part or fade in it.
pub type Nearby { slots: Map<Int, List<Dip>> }

// It has each of the dips wherever that's under way, and it has no others.
pub spec fn Nearby.lists(self, dips: [Dip], timing: Timing) -> Bool {
  has_only(@slots, dips) and every dip in dips {
    is_listed(@slots, dip, first_slot(dip, timing), last_slot(dip, timing) + 1)
  }
}

spec fn has_only(slots: Map<Int, List<Dip>>, dips: [Dip]) -> Bool {
  every _, listed in slots {
    every dip in listed { dips.has(dip) }
  }
}

spec fn is_listed(slots: Map<Int, List<Dip>>, dip: Dip, from: Int, until: Int) -> Bool {
  every slot in from..until { slots.get(slot) is some(listed) and listed.has(dip) }
}

fn first_slot(dip: Dip, timing: Timing) -> Int {
  max(dip.span.start - timing.fade_down, 0) / slot_length
}

fn last_slot(dip: Dip, timing: Timing) -> Int { (dip.span.end + timing.fade_up) / slot_length }

pub fn Nearby.new(dips: [Dip], timing: Timing) -> Nearby {
  claim result.lists(dips, timing)

  var slots = Map<Int, List<Dip>>()
  for at, dip in dips {
    invariant has_only(slots, dips) and every done in dips[..at] {
      is_listed(slots, done, first_slot(done, timing), last_slot(done, timing) + 1)
    }

    for slot in first_slot(dip, timing)..last_slot(dip, timing) + 1 {
      invariant is_listed(slots, dip, first_slot(dip, timing), slot)
      invariant has_only(slots, dips) and every done in dips[..at] {
        is_listed(slots, done, first_slot(done, timing), last_slot(done, timing) + 1)
      }

      slots.get_or_insert(slot, []).push(dip)
    }
  }

  Nearby { slots }
}

pub proof fn nearby_is_enough(nearby: Nearby, dips: [Dip], timing: Timing, time: Time) {
  require nearby.lists(dips, timing)
  claim depth_at(nearby.at(time), timing, time) == depth_at(dips, timing, time)
}

// Each dip that's under way at `time`, or that begins or ends just then, and perhaps a few others.
pub fn Nearby.at(self, time: Time) -> [Dip] {
  if @slots.get(time / slot_length) is some(dips) { dips } else { [] }
}
