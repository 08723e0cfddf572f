import ../testing/scenes { Scene, drawn, music }

// A label with a fraction is rounded, as 29.97 is from 30 / 1.001.
fn frames_a_second(label: Str) -> F64 {
  rounded = label.to_float() else panic("it's a number")
  if label.has('.') { rounded.ceil() / 1.001 } else { rounded }
}

test "the music's curve can be read back from the CSV and from the JSON" (
  scene: Scene,
  rate: FrameRate,
) {
  mixed = mix.lanes(scene.project())
  (volume, listed) = (mixed[music - 1].volume, rows(mixed, rate))
  text = as_csv(listed).replace(`"`, "")
  lines = text.lines()
  document = json.parse(as_json(listed))
  expect lines.count(line => line.starts_with("4,Music,")) == volume.size

  // The music's rows come last.
  first = listed.size - volume.size
  for i, point in volume {
    (seconds, decibels) = (F64(point.time) / 1000.0, F64(point.level) / 1000.0)
    is_placed = drawn(scene.boosts).any(each => each.time == point.time)
    cells = lines[1 + first + i].split(',').list()
    [_, time, frame, level, factor] =
      cells.filter_map(cell => cell.to_float()) else panic("a row has five numbers")
    expect time == seconds and level == decibels
    expect cells[6] == if is_placed { "by_hand" } else { "automatically" }
    expect (factor - 10.0.pow(decibels / 20.0)).abs() <= 0.000_005_1
    expect (frame - seconds * frames_a_second(rate.label)).abs() <= 0.500_001

    item = document.root().item(first + i)
    expect ["seconds", "frame", "decibels", "gain"].map(name => item.at(name).float())
      == [time, frame, level, factor]
  }
}
