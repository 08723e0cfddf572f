import ./templates

// The example's clips that a move changes, as their names and their new times.
fn moved(name: Str, grip: Grip, distance: Int) -> List<(Text, Int, Int)> {
  before = templates.example()
  var after = copy before
  move_clip(
    edit after,
    before.clips.filter((_, clip) => clip.name == name).keys()[0],
    grip,
    distance,
  )
  changed = after.clips.filter((id, clip) => before.clips.get(id) != clip).values()
  changed.map(clip => (clip.name, Int(clip.span.start), Int(clip.span.end)))
}

test "a clip keeps its length at either end of the timeline" {
  expect moved("Foghorn", :whole, -99_000) == [("Foghorn", 0, 2000)]
  expect moved("Foghorn", :whole, latest_time) == [("Foghorn", latest_time - 2000, latest_time)]
}

test "an edge can't pass the other" {
  expect moved("Foghorn", :start, 5000) == [("Foghorn", 30_900, 31_000)]
  expect moved("Foghorn", :end, -5000) == [("Foghorn", 29_000, 29_100)]
}

test "later speech comes along, and the effects and the music stay" {
  expect moved("Rain or shine", :with_later, 500)
    == [("Rain or shine", 24_400, 27_400), ("Home by noon", 33_500, 36_500)]
  expect moved("Rain or shine", :with_later, -99_000)
    == [("Rain or shine", 0, 3000), ("Home by noon", 9100, 12_100)]
}
