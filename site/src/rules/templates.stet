// The projects that someone can start from.
import ./project { Clip, HandPoint, Id, Project }
import ./units { Span, Time, decibel }

pub fn blank() -> Project {
  var project = Project()
  voice = project.add_track("Voice", :voice)
  music = project.add_track("Music", :music)
  project.set_depth(music, voice, 12 * decibel)
  project
}

// A short film that has a bridged pause, a change of speaker, an interruption and a quiet line.
pub fn example() -> Project {
  var project = Project()
  narrator = project.add_track("Narrator", :voice)
  skipper = project.add_track("Skipper", :voice)
  effects = project.add_track("Effects", :effect)
  music = project.add_track("Music", :music)
  project.set_depth(music, narrator, 14 * decibel)
  project.set_depth(music, skipper, 9 * decibel)
  project.set_depth(music, effects, 5 * decibel)

  project.add_clip(clip(narrator, "The harbor wakes", 2000, 6000, -16))
  project.add_clip(clip(narrator, "before dawn", 6800, 9500, -16))
  project.add_clip(clip(narrator, "Ines?", 14_000, 16_000, -16))
  project.add_clip(clip(skipper, "I've fished here for years", 16_700, 22_000, -15))
  project.add_clip(clip(narrator, "Every day?", 20_500, 23_000, -16))
  project.add_clip(clip(skipper, "Rain or shine", 23_900, 26_900, -18))
  project.add_clip(clip(effects, "Foghorn", 29_000, 31_000, -12))
  project.add_clip(clip(narrator, "Home by noon", 33_000, 36_000, -16))
  project.add_clip(clip(music, "Morning theme", 0, 28_000, -16))
  project.add_clip(clip(music, "Homeward", 28_000, 39_000, -15))

  for (time, decibels) in [(10_500, 0), (11_800, 4), (13_200, 0), (37_200, 0), (39_000, -18)] {
    project.add_point(HandPoint { track: music, time, offset: decibels * decibel })
  }

  project
}

fn clip(track: Id, name: Str, start: Time, end: Time, decibels: Int) -> Clip {
  Clip { track, name, span: Span { start, end }, loudness: decibels * decibel }
}
