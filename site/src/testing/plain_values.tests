// Short ways to write the rules' values, and to read them back.
import ../rules/dips { Dip, Timing }
import ../rules/project { Clip, Id, Kind, Project }
import ../rules/units { Depth, Span, Time, decibel }

// Its hold is a round second, where the usual one is 1.2.
pub const timing = Timing { fade_down: 400, hold: 1000, fade_up: 800 }

pub fn dip(start: Time, end: Time, depth: Depth, leader: Id = 1) -> Dip {
  Dip { leader, span: Span { start, end }, depth }
}

// A track's clips in order, as their starts, ends, names and loudness.
pub fn lines_on(film: Project, track: Id) -> List<(Int, Int, Text, Int)> {
  film.clips.values()
    .filter(clip => clip.track == track)
    .map(clip => (Int(clip.span.start), Int(clip.span.end), clip.name, Int(clip.loudness)))
    .sorted()
}

// A project whose music, which is track 1, has the usual timing and gives way to each of `leaders`
// by so many decibels.
pub fn music_under(leaders: [(Kind, Int, List<(Time, Time)>)]) -> Project {
  var film = Project()
  music = film.add_track("Music", :music)
  for (kind, decibels, spans) in leaders {
    track = film.add_track(kind.label, kind)
    film.set_depth(music, track, decibels * decibel)
    for i, (start, end) in spans {
      film.add_clip(Clip {
        track,
        name: "Clip",
        span: Span { start, end },
        loudness: -(i % 60) * decibel,
      })
    }
  }

  film
}
