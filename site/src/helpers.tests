import json
import test_tabs { BrowserTab, css }
import ./rules/project { Project }
import ./rules/templates

// The project that a reload would show.
pub fn stored_project(tab: BrowserTab) -> Project {
  text = tab.stored(:local, "project") else return templates.example()
  json.try_decode<Project>(text) else panic("the page saved it")
}

pub fn press_each(tab: BrowserTab, keys: [Str]) {
  for key in keys { tab.press(key) }
}

// Moves the pointer over a time, while the timeline shows its first 40 seconds.
pub fn point_at_time(tab: BrowserTab, target: Str, seconds: F64, y: F64 = 30.0) {
  tab.point_at(target, tab.bounding_box(target).width * seconds / 40.0, y)
}

pub fn strip(track: Str) -> Text { css("[aria-label='{track} track'] .strip") }

// The music's volume as it's drawn, in seconds and decibels, while the plot shows 40 seconds and
// goes down to −24 dB.
pub fn drawn_volume(tab: BrowserTab, from: F64, to: F64) -> Text {
  var points = List<Text>()
  outline = tab.attribute(css(".kind-music .volume"), "points") else ""
  for pair in outline.split(' ') {
    [x, y] = pair.split(',').list().filter_map(part => part.to_float()) else panic("it's a pair")
    seconds = x * 0.4
    decibels = (12.0 - y * 0.36).round().to_int_clamped(-99, 99)
    if from <= seconds <= to { points.push("{seconds.to_fixed(1)}:{decibels}") }
  }

  points.join(" ")
}

// Moves the pointer over a time and a level, in a plot that goes down to −24 dB.
pub fn point_at_level(tab: BrowserTab, seconds: F64, decibels: F64) {
  plot = css(".plot")
  point_at_time(tab, plot, seconds, y: tab.bounding_box(plot).height * (12.0 - decibels) / 36.0)
}

pub fn seek(tab: BrowserTab, seconds: F64) {
  point_at_time(tab, css("#ruler"), seconds, y: 10.0)
  tab.pointer_down()
  tab.pointer_up()
}

pub fn exported(tab: BrowserTab) -> Text {
  tab.click("Export")
  tab.click("Download CSV")
  tab.downloads().last()?.text() else ""
}

// The seconds and the decibels of each point that's exported.
pub fn exported_points(tab: BrowserTab) -> Text {
  rows = exported(tab).replace(`"`, "").lines()[1..].map(line => line.split(',').list())
  tab.press("escape")
  rows.map(cells => "{cells[2]}:{cells[4]}").join(" ")
}

pub type Pointer = mouse | finger

// Drags the target sideways, from its middle.
pub fn drag_by(tab: BrowserTab, pointer: Pointer, target: Str, pixels: F64) {
  // It's measured against the timeline, since the target moves.
  timeline = css(".timeline")
  (held, frame) = (tab.bounding_box(target), tab.bounding_box(timeline))
  (x, y) = (held.x + held.width / 2.0 - frame.x, held.y + held.height / 2.0 - frame.y)
  match pointer {
    :mouse => {
      tab.point_at(timeline, x, y)
      tab.pointer_down()
      tab.point_at(timeline, x + pixels, y)
      tab.pointer_up()
    }
    :finger => {
      tab.finger_down(timeline, x, y)
      tab.finger_move(timeline, x + pixels, y)
      tab.finger_up()
    }
  }
}
