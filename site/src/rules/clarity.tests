import ./dips { Timing }
import ./mix { lanes }
import ./project { HandPoint, Kind, Project }
import ./templates
import ./units { Span }

fn add_clip(edit film: Project, track: Id, start: Time, end: Time, decibels: Int) {
  film.add_clip(Clip {
    track,
    name: "Clip",
    span: Span { start, end },
    loudness: decibels * decibel,
  })
}

// At three seconds the music is at −16 − 1 − 12 dB, but its rounded curve is 0.001 dB higher.
test "rounding alone causes no warning, which would offer the dip that's there already" {
  var film = templates.blank()
  add_clip(edit film, 1, 1000, 3000, -16)
  add_clip(edit film, 1, 3000, 8000, -19)
  add_clip(edit film, 2, 0, 27_000, -16)
  film.add_point(HandPoint { track: 2, time: 0, offset: 0 })
  film.add_point(HandPoint { track: 2, time: 27_000, offset: -9000 })
  film.set_depth(2, 1, 9000)
  expect maskings(lanes(film)).map(each => each.remedy) == [12_000, 10_000]
  film.set_depth(2, 1, 12_000)
  expect maskings(lanes(film)) == []
}

// This is the same film, but 3 of the 12 dB are extra dips.
test "rounding alone causes no warning under an extra dip, if the music gives way" {
  var film = templates.blank()
  add_clip(edit film, 1, 1000, 3000, -16)
  add_clip(edit film, 1, 3000, 8000, -19)
  for id in film.clips.keys() { film.set_extra_dip(id, 3000) }
  add_clip(edit film, 2, 0, 27_000, -16)
  film.add_point(HandPoint { track: 2, time: 0, offset: 0 })
  film.add_point(HandPoint { track: 2, time: 27_000, offset: -9000 })
  film.set_depth(2, 1, 9000)
  expect maskings(lanes(film)) == []

  for id in film.clips.keys() { film.set_extra_dip(id, 40_000) }
  film.set_depth(2, 1, none)
  expect maskings(lanes(film)).map(each => each.remedy) == [12_000, 10_000]
}

// Generated films are a fifth of a second long, so that the model can listen to each millisecond.
// Their levels are whole decibels, as people type them, which often leaves a line at just 10 dB.
const voices = [1, 2]
const tunes = [4, 5]

type AnyTrack = Int where 1 <= it <= 5
type Instant = Int where 0 <= it <= 100
type Decibels = Int where 0 <= it <= 40

data Sound { track: AnyTrack, start: Instant, length: Instant, softness: Decibels }

data Film {
  sounds: [Sound; 8],
  points: List<(AnyTrack, Instant, Decibels)>,
  depths: List<(AnyTrack, AnyTrack, Decibels)>,
  extra_dips: [Decibels?; 8],
}

fn Film.project(self) -> Project {
  var film = Project()
  for kind in [Kind.voice, :voice, :effect, :music, :music] {
    film.set_timing(film.add_track(kind.label, kind), Timing {
      fade_down: 50,
      hold: 30,
      fade_up: 60,
    })
  }

  for each in @sounds {
    add_clip(edit film, each.track, each.start, each.start + each.length + 1, -each.softness)
  }

  for i, id in film.clips.keys() { film.set_extra_dip(id, (@extra_dips[i] else 0) * decibel) }
  for (track, time, drop) in @points {
    film.add_point(HandPoint { track, time: 2 * time, offset: (12 - drop) * decibel })
  }

  for (track, leader, depth) in @depths { film.set_depth(track, leader, depth * decibel) }
  film
}

// How far the speech is above the music where they're closest, counting both ends of each clip.
fn modeled_margin(speech: Clip, voice: Lane, music: Lane) -> Int? {
  var margins = List<Int>()
  for _, tune in music.clips {
    (start, end) = (max(speech.span.start, tune.span.start), min(speech.span.end, tune.span.end))
    if start >= end { continue }
    for time in start..=end {
      margins.push(
        speech.loudness
          + level_at(voice.volume, time)
          - tune.loudness
          - level_at(music.volume, time)
      )
    }
  }

  margins.min()
}

test "the warnings are those that listening to every millisecond finds, with the worst first" (
  film: Film,
) {
  mixed = lanes(film.project())
  found = maskings(mixed)
  expect found.map(each => each.margin) == found.map(each => each.margin).sorted()
  expect found.all(each => voices.has(each.speech.track) and tunes.has(each.music))
  for id, speech in film.project().clips.filter((_, clip) => voices.has(clip.track)) {
    for music in tunes {
      modeled = modeled_margin(speech, mixed[speech.track - 1], mixed[music - 1]) else 99_000
      warnings = found.filter(each => each.id == id and each.music == music)
      if warnings is [warning] {
        expect warning.margin < 10_000 and modeled <= warning.margin <= modeled + 4
      } else {
        expect warnings.is_empty() and modeled >= 10_000 - 20
      }
    }
  }
}

test "taking the dip that's offered clears its warning" (film: Film) {
  for warning in maskings(lanes(film.project())) {
    depth = warning.remedy else continue
    var mended = film.project()
    expect depth > (mended.tracks[warning.music].gives_way_to.get(warning.speech.track) else 0)
    mended.set_depth(warning.music, warning.speech.track, depth)
    mixed = lanes(mended)
    expect not maskings(mixed).any(each => each.id == warning.id and each.music == warning.music)
    margin =
      modeled_margin(warning.speech, mixed[warning.speech.track - 1], mixed[warning.music - 1])
    expect (margin else 0) >= 10_000 - 20
  }
}

// A voice that gives way is itself lowered by an extra dip, and is judged as it's heard.
test "an offer takes no account of extra dips, unless they lower the speech itself" (film: Film) {
  (plain, mixed) = (lanes(Film { ..film, extra_dips: [none; 8] }.project()), lanes(film.project()))
  for warning in maskings(mixed) {
    voice = warning.speech.track - 1
    if mixed[voice].volume != plain[voice].volume { continue }
    same = maskings(plain).filter(each => each.id == warning.id and each.music == warning.music)
    expect same.map(each => each.remedy) == [warning.remedy]
  }
}

test "a line that's lowered by another voice's extra dip is offered enough to clear it" {
  var film = templates.example()
  film.set_depth(2, 1, 0)
  film.set_depth(4, 1, none)
  film.set_extra_dip(9, 4000)
  expect maskings(lanes(film)).filter(each => each.id == 8).map(each => (each.margin, each.remedy))
    == [(6000, 13_000)]
}
