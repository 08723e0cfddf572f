import ../testing/scenes { Scene }

fn one_second(track: Id) -> Clip {
  Clip { track, name: "Hello", span: Span { start: 1000, end: 2000 }, loudness: -16_000 }
}

test "removing a track takes its clips, its points and the dips that it caused" {
  var project = Project()
  (music, voice) = (project.add_track("Music", :music), project.add_track("Voice", :voice))
  expect project.track_order() == [voice, music]
  project.set_depth(music, voice, 9000)
  project.add_clip(one_second(voice))
  project.add_point(HandPoint { track: voice, time: 500, offset: 0 })
  project.add_point(HandPoint { track: music, time: 500, offset: 2000 })
  expect project.end() == 2000

  project.remove_track(voice)
  expect project.tracks.values() == [Track { name: "Music", kind: :music }]
  expect project.points.values() == [HandPoint { track: music, time: 500, offset: 2000 }]
  expect project.clips.size == 0 and project.end() == 500
  expect project.add_clip(one_second(voice)) is none
}

test "a point never replaces another" {
  var project = Project()
  track = project.add_track("Music", :music)
  project.add_point(HandPoint { track, time: 500, offset: 1000 })
  second = project.add_point(HandPoint { track, time: 900, offset: 2000 }) else panic("it's free")
  expect project.add_point(HandPoint { track, time: 500, offset: 3000 }) is none
  expect not project.move_point(second, 500, 4000)
  expect project.move_point(second, 900, 5000)
  expect project.points.values().map(point => (point.time, point.offset))
    == [(500, 1000), (900, 5000)]
}

test "a saved project reads back, unless it breaks a rule" {
  var project = Project()
  project.add_clip(one_second(project.add_track("Voice", :voice)))
  saved = json.encode(project)
  expect json.try_decode<Project>(saved) == project
  expect json.try_decode<Project>(saved.replace(`"track":1`, `"track":7`)) is none
  expect json.try_decode<Project>(saved.replace(`"end":2000`, `"end":1000`)) is none
  expect json.try_decode<Project>(`{}`) is none
}

test "a saved project can't have two points at one time on one track" {
  var project = Project()
  track = project.add_track("Music", :music)
  for time in [500, 900] { project.add_point(HandPoint { track, time, offset: -time }) }
  saved = json.encode(project)
  expect json.try_decode<Project>(saved) == project
  expect json.try_decode<Project>(saved.replace(`"time":900`, `"time":500`)) is none
}

test "every saved project can be opened" (scene: Scene) {
  expect Project.from_file(json.pretty(json.encode(scene.project()))) == scene.project()
}

test "a file opens only if all of it is read, and the project can be added to" (
  next_id: Int,
  stray: Int?,
) {
  extra = stray.map(number => `,"stray":` + "{number}") else ""
  text = `{"tracks":[],"clips":[],"points":[],"next_id":` + "{next_id}{extra}" + `}`
  var opened = Project.from_file(text) else return
  expect json.encode(opened) == text
  _ = opened.add_track("Voice", :voice)
  expect opened.tracks.size == 1
}
