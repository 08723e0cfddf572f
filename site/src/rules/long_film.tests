import codec
import random
import sha256
import ./arrange
import ./clarity { maskings }
import ./dips { Timing }
import ./mix { lanes }
import ./project { Clip, HandPoint, Project }
import ./report { as_csv, rows }
import ./units { Span, decibel }

// Two hours in which three voices interrupt each other, over effects of up to ten minutes and music
// with 240 points. The music is track 5.
pub fn busy_film(timing: Timing) -> Project {
  var film = Project(), dice = random.new(17)
  for _ in 0..3 { _ = arrange.add_track(edit film, :voice) }
  (effects, music) = (arrange.add_track(edit film, :effect), arrange.add_track(edit film, :music))
  film.set_timing(music, timing)
  film.set_depth(music, 2, 9 * decibel)
  film.set_depth(music, 3, 20 * decibel)
  film.set_depth(2, 1, 3 * decibel)
  for i in 0..1600 {
    start = i * 4500 + dice.below(3000)
    span = Span { start, end: start + 1 + dice.below(5000) }
    loudness = -12 * decibel - dice.below(10 * decibel)
    film.add_clip(Clip { track: 1 + dice.below(3), name: "Line {i}", span, loudness })
  }

  for i in 0..40 {
    span = Span { start: i * 180_000, end: i * 180_000 + 180_000 }
    film.add_clip(Clip { track: music, name: "Tune {i}", span, loudness: -16 * decibel })
    end = span.start + if i % 10 == 0 { 600_000 } else { 2000 }
    film.add_clip(Clip { track: effects, name: "Wind", span: Span { ..span, end }, loudness: 0 })
  }

  for i in 0..240 {
    time = i / 4 * 120_000 + i % 4 * 1500 + dice.below(1500)
    film.add_point(HandPoint { track: music, time, offset: (dice.below(30) - 20) * decibel })
  }

  film
}

// How many points, pauses and warnings there are, and a hash of them all.
fn fingerprint(film: Project) -> (Int, Int, Int, Text) {
  mixed = lanes(film)
  (exported, warnings) = (rows(mixed, :web), maskings(mixed))
  var text = as_csv(exported)
  for lane in mixed {
    for point in lane.dips_alone { text.add("{point.time} {point.level}\n") }
    for pause in lane.bridged_pauses { text.add("{pause.start} {pause.end}\n") }
  }

  for each in warnings { text.add("{each.id} {each.margin} {each.remedy else -1}\n") }
  pauses = mixed.sum(lane => lane.bridged_pauses.size)
  (exported.size, pauses, warnings.size, codec.hex(sha256.sha256(text)).first_bytes(16))
}

// These came from the code that looked at every dip for every point.
test "a two-hour film has the curves, warnings and export that the plain code gave" {
  set_time_limit(2m)
  timings = [
    Timing {},
    Timing { fade_down: 3000, hold: 5000, fade_up: 3000 },
    Timing { fade_down: 50, hold: 0, fade_up: 50 },
  ]
  expect timings.map(timing => fingerprint(busy_film(timing))) == [
    (7421, 397, 236, "91987e2cf8c430ba"),
    (5296, 1236, 193, "1f7d651d4815582e"),
    (8161, 49, 238, "d485adfd2189e9f9"),
  ]
}
