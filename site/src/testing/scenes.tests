// The projects that the generated tests share.
import ../rules/curve { Point }
import ../rules/dips { Timing }
import ../rules/project { Clip, HandPoint, Project }
import ../rules/units { Depth, Loudness, Span }

// Generated scenes are ten seconds long, so that their clips often meet.
pub type Tenths = Int where 0 <= it <= 100
pub type Length = Int where 1 <= it <= 30
pub type Boost = Int where -20 <= it <= 12

pub fn drawn(boosts: [Boost]) -> List<Point> {
  List.filled_by(boosts.size, i => Point { time: 730 * (i + 1), level: boosts[i] * 1000 })
}

// Tracks 1 to 3 are voices. The music gives way to two or three of them, and the second may give
// way to the first.
pub const music = 4

pub type Voice = Int where 1 <= it <= 3
pub data Take { voice: Voice, start: Tenths, length: Length, loudness: Loudness, extra: Depth? }

pub data Scene {
  takes: List<Take>,
  depths: (Depth, Depth, Depth?),
  chosen: Timing,
  boosts: List<Boost>,
}

pub fn Scene.project(self) -> Project {
  var film = Project()
  for _ in 1..music { _ = film.add_track("Voice", :voice) }
  _ = film.add_track("Music", :music)
  film.set_timing(music, @chosen)
  film.set_depth(music, 1, @depths.0)
  film.set_depth(music, 2, @depths.1)
  film.set_depth(music, 3, @depths.2)
  film.set_depth(2, 1, @depths.2)
  for each in @takes {
    span = Span { start: each.start * 100, end: (each.start + each.length) * 100 }
    film.add_clip(Clip {
      track: each.voice,
      name: "Line",
      span,
      loudness: each.loudness,
      extra_dip: each.extra else 0,
    })
  }

  film.add_clip(Clip {
    track: music,
    name: "Tune",
    span: Span { start: 0, end: 13_000 },
    loudness: 0,
  })

  for point in drawn(@boosts) {
    film.add_point(HandPoint { track: music, time: point.time, offset: point.level })
  }

  film
}
