// Which stretch of the timeline is on the screen, and where a time falls in it.
import ./units { Span, Time, clock_text, latest_time, second }

const tick_steps = [
  100, 200, 500, 1000, 2000, 5000, 10_000, 30_000, 60_000, 120_000, 300_000, 600_000, 1_800_000,
]

const hour = 3600 * second
const most_ticks = 10
pub const closest_view = 2 * second

// The whole timeline, which leaves some room after a project that ends at `end`.
pub fn whole(end: Time) -> Span {
  roomy = (end + end / 40).ceil_div(5 * second) * 5 * second
  Span { start: 0, end: roomy.clamp(30 * second, latest_time) }
}

// The nearest view to the one that's asked for that lies within the timeline.
pub fn within(timeline: Span, start: Int, length: Int) -> Span {
  allowed = min(max(length, closest_view), timeline.length())
  first = start.clamp(timeline.start, timeline.end - allowed)
  Span { start: first, end: first + allowed }
}

// How far across the screen a time is, from 0 to 100.
pub fn percent(shown: Span, time: Int) -> F64 {
  100.0 * F64(time - shown.start) / F64(shown.length())
}

// A tick's label is shown only if the ruler's longest would fit between `time` and `room_until`.
pub data Tick { key time: Int, label: Text, room_until: Int }

// The round times to mark on the ruler.
pub fn ticks(shown: Span) -> List<Tick> {
  step = tick_steps.first_where(each => shown.length() <= each * most_ticks) else hour
  first = shown.start.ceil_div(step)
  List.filled_by(shown.end.ceil_div(step) - first, i => {
    time = (first + i) * step
    room_until = min(time + steps_of_room((first + i) % 4) * step, shown.end)
    Tick { time, label: clock_text(time).replace(".00", ""), room_until }
  })
}

// Where one step is too narrow for a label, every second or fourth tick has its neighbors' room.
table steps_of_room(place_among_four: Int) -> Int {
  0    => 4
  2    => 2
  else => 1
}

expect whole(0).end == 30_000 and whole(39_000).end == 40_000 and whole(40_000).end == 45_000
expect whole(latest_time).end == latest_time

expect ticks(Span { start: 3000, end: 14_000 }).map(tick => tick.time)
  == [4000, 6000, 8000, 10_000, 12_000]

expect percent(Span { start: 2000, end: 6000 }, 3000) == 25.0
expect within(whole(0), 29_000, 10) == Span { start: 28_000, end: 30_000 }
