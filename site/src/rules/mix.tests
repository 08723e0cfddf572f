import ../testing/plain_values { music_under }
import ./project { HandPoint }
import ./templates
import ./units { decibel }

test "the example's music has these volume points" {
  music = lanes(templates.example())[3]
  expect music.volume.map(point => (point.time, point.level)) == [
    (0, 0), (1600, 0), (2000, -14_000), (9500, -14_000), (10_300, 0),
    (10_500, 0), (11_800, 4000), (13_200, 0),
    (13_600, 0), (14_000, -14_000), (16_700, -14_000), (16_986, -9000),
    (20_357, -9000), (20_500, -14_000), (23_900, -14_000), (24_186, -9000), (26_900, -9000),
    (27_700, 0),
    (28_600, 0), (29_000, -5000), (31_000, -5000), (31_800, 0),
    (32_600, 0), (33_000, -14_000), (36_000, -14_000), (36_800, 0), (37_200, 0), (39_000, -18_000),
  ]
  expect music.bridged_pauses.map(pause => (pause.start, pause.end))
    == [(6000, 6800), (16_000, 16_700), (23_000, 23_900)]
}

test "pauses that overlap are shown as one" {
  spans = [Span { start: 8, end: 9 }, Span { start: 1, end: 6 }, Span { start: 2, end: 4 }]
  expect merged(spans) == [Span { start: 1, end: 6 }, Span { start: 8, end: 9 }]
}

fn music_lane(film: Project) -> Lane { lanes(film).last() else panic("there's music") }

fn volume_of(film: Project) -> List<(Int, Int)> {
  music_lane(film).volume.map(point => (Int(point.time), Int(point.level)))
}

fn pauses_of(film: Project) -> List<(Time, Time)> {
  music_lane(film).bridged_pauses.map(pause => (pause.start, pause.end))
}

test "a rise that's drawn across a word with its own clip isn't held back" {
  var film = music_under([(:voice, 12, [(0, 2000), (2000, 2500), (2500, 6000)])])
  film.add_point(HandPoint { track: 1, time: 1900, offset: 0 })
  film.add_point(HandPoint { track: 1, time: 2600, offset: 6000 })
  expect volume_of(film)
    == [(0, -12_000), (1900, -12_000), (2600, -6000), (6000, -6000), (6800, 6000)]
  expect pauses_of(film).is_empty()
}

test "a clip that starts inside a passage doesn't end a pause" {
  film = music_under([(:voice, 12, [(1000, 5000)]), (:voice, 6, [(4000, 7000), (6000, 9000)])])
  expect volume_of(film)
    == [(0, 0), (600, 0), (1000, -12_000), (5000, -12_000), (5400, -6000), (9000, -6000), (9800, 0)]
  expect pauses_of(film).is_empty()
}

test "a clip that ends inside a passage doesn't begin a pause" {
  film = music_under([(:voice, 12, [(1000, 6000), (2000, 5500), (6500, 8000)])])
  expect pauses_of(film) == [(6000, 6500)]
}

test "a gap of one millisecond breaks a passage" {
  expect pauses_of(music_under([(:voice, 12, [(1000, 2000), (2001, 4000)])])) == [(2000, 2001)]
}

test "a pause that another track sounds through is bridged" {
  film = music_under([(:voice, 12, [(1000, 3000), (3800, 6000)]), (:effect, 5, [(0, 10_000)])])
  expect pauses_of(film) == [(3000, 3800)]
  expect volume_of(film).filter(((time, _)) => 1000 <= time <= 6000)
    == [(1000, -12_000), (6000, -12_000)]
}

test "clips that touch on different tracks aren't one passage, even at the same depth" {
  film = music_under([(:voice, 12, [(1000, 2000), (2500, 4000)]), (:voice, 12, [(2000, 2500)])])
  expect pauses_of(film) == [(2000, 2500)]
}

// One voice, which the music gives way to by 12 dB. Each clip has a start, an end and an extra dip.
fn with_extra_dips(clips: [(Time, Time, Int)]) -> Project {
  var film = music_under([(:voice, 12, clips.map(((start, end, _)) => (start, end)))])
  for i, id in film.clips.keys() { film.set_extra_dip(id, clips[i].2 * decibel) }
  film
}

test "a word with an extra dip has the usual fades, and makes no pause in its passage" {
  film = with_extra_dips([(1000, 3000, 0), (3000, 3500, 12), (3500, 4000, 0), (4000, 6000, 0)])
  expect volume_of(film) == [
    (0, 0), (600, 0), (1000, -12_000), (2800, -12_000), (3000, -24_000),
    (3500, -24_000), (3900, -12_000), (6000, -12_000), (6800, 0),
  ]
  expect pauses_of(film).is_empty()
}

test "an extra dip that ends its passage is held through a short pause" {
  film = with_extra_dips([(1000, 3000, 12), (4000, 6000, 0)])
  expect volume_of(film) == [
    (0, 0), (600, 0), (1000, -24_000), (4000, -24_000), (4400, -12_000), (6000, -12_000), (6800, 0),
  ]
  expect pauses_of(film) == [(3000, 4000)]
}

test "an extra dip that's still fading up doesn't lift the music in a short pause" {
  film = with_extra_dips([(1000, 2800, 12), (2800, 3000, 0), (4000, 6000, 0)])
  expect volume_of(film).filter(((time, _)) => 2800 <= time <= 4800)
    == [(2800, -24_000), (3000, -18_000), (4000, -18_000), (4800, -12_000)]
}

test "extra dips that overlap don't add up" {
  volume = music_lane(with_extra_dips([(1000, 5000, 3), (2000, 3000, 6), (2500, 4000, 6)])).volume
  times: List<Time> = [1200, 2700, 4500]
  expect times.map(time => level_at(volume, time)) == [-15_000, -18_000, -15_000]
}

test "each track adds an extra dip to its own depth, even a depth of 0" {
  var film = templates.example()
  film.set_depth(1, 2, 0)
  film.set_extra_dip(10, 3 * decibel)
  expect lanes(film).map(each => level_at(each.volume, 25_500)) == [-3000, 0, 0, -12_000]
}

test "a fade-in that's drawn under brisk speech waits only in the gaps" {
  lines: List<(Time, Time)> = List.filled_by(100, i => (1000 + i * 1080, 2000 + i * 1080))
  var film = music_under([(:voice, 12, lines)])
  film.add_point(HandPoint { track: 1, time: 0, offset: -60_000 })
  film.add_point(HandPoint { track: 1, time: 5000, offset: 0 })
  volume = music_lane(film).volume
  times: List<Time> = [2000, 2080, 3080, 3160, 4160, 4240]
  expect times.map(time => level_at(volume, time))
    == [-48_000, -48_000, -35_040, -35_040, -22_080, -22_080]
  expect volume_of(film).filter(((time, _)) => time >= 5040)
    == [(5040, -12_000), (108_920, -12_000), (109_720, 0)]
}

test "a pause doesn't reach past its own track's next line to another track's passage" {
  var film = music_under([(:voice, 12, [(1000, 3000), (3200, 6000)]), (:effect, 5, [(4000, 5000)])])
  film.set_extra_dip(film.clips.keys()[0], 6 * decibel)
  expect pauses_of(film) == [(3000, 3200)]
  expect volume_of(film) == [
    (0, 0), (600, 0), (1000, -18_000), (3200, -18_000), (3467, -12_000), (6000, -12_000), (6800, 0),
  ]
}

test "a pause goes on past another track's passage, until its own track sounds again" {
  film = music_under([(:voice, 12, [(1000, 3000), (4000, 6000)]), (:effect, 5, [(3300, 3600)])])
  expect pauses_of(film) == [(3000, 4000)]
  expect volume_of(film) == [(0, 0), (600, 0), (1000, -12_000), (6000, -12_000), (6800, 0)]
}

test "a quick exchange between two speakers holds an extra dip until it ends" {
  turns: List<(Time, Time)> = List.filled_by(10, i => (1000 + i * 2160, 2000 + i * 2160))
  replies: List<(Time, Time)> = turns.map(((start, end)) => (start + 1080, end + 1080))
  var film = music_under([(:voice, 12, turns), (:voice, 12, replies)])
  film.set_extra_dip(film.clips.keys()[0], 10 * decibel)
  expect pauses_of(film) == [(2000, 21_520)]
  expect level_at(music_lane(film).volume, 21_520) == -22_000
}
