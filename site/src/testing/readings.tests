// What the page tests read back from the page.
import json
import test_tabs { BrowserTab, css }
import ../rules/curve { level_at }
import ../rules/mix { lanes }
import ../rules/project { Project }
import ../rules/templates
import ../rules/units { Time }
import ./steps { seek }

// The project that a reload would show.
pub fn stored_project(tab: BrowserTab) -> Project {
  text = tab.stored(:local, "project") else return templates.example()
  json.try_decode<Project>(text) else panic("the page saved it")
}

// The final volume of the last track at each of these times.
pub fn music_at(tab: BrowserTab, times: [Time]) -> List<Int> {
  music = lanes(stored_project(tab)).last() else panic("there's music")
  times.map(time => Int(level_at(music.volume, time)))
}

// The corners of the music's curve as it's drawn, in percent of its plot's width and height.
pub fn drawn_corners(tab: BrowserTab) -> List<(F64, F64)> {
  outline = tab.attribute(css(".kind-music .volume"), "points") else panic("it's drawn")
  outline.split(' ').list().map(pair => {
    [x, y] = pair.split(',').list().filter_map(part => part.to_float()) else panic("it's a pair")
    (x, y)
  })
}

// The same in seconds and decibels, while the plot shows 40 seconds and goes down to −24 dB.
pub fn drawn_volume(tab: BrowserTab, from: F64, to: F64) -> Text {
  var points = List<Text>()
  for (x, y) in drawn_corners(tab) {
    seconds = x * 0.4
    decibels = (12.0 - y * 0.36).round().to_int_clamped(-99, 99)
    if from <= seconds <= to { points.push("{seconds.to_fixed(1)}:{decibels}") }
  }

  points.join(" ")
}

// The music's final volume, as the page shows it with the playhead at this time.
pub fn shown_volume(tab: BrowserTab, seconds: F64) -> Text {
  seek(tab, seconds)
  tab.texts(css(".kind-music .volume-now")).join(" ")
}

pub fn warnings(tab: BrowserTab) -> List<Text> { tab.texts(css("[aria-label='Speech check'] li")) }

// What the import dialog says will happen.
pub fn announced(tab: BrowserTab) -> List<Text> { tab.texts(css("dialog li, dialog .muted")) }

pub fn exported(tab: BrowserTab) -> Text {
  tab.click("Export")
  tab.click("Download CSV")
  tab.downloads().last()?.text() else ""
}

// The cells of each row that's exported.
pub fn exported_rows(tab: BrowserTab) -> List<List<Text>> {
  text = exported(tab).replace(`"`, "")
  tab.press("escape")
  text.lines()[1..].map(line => line.split(',').list().map(cell => "{cell}"))
}

// The seconds and the decibels of each point that's exported.
pub fn exported_points(tab: BrowserTab) -> Text {
  exported_rows(tab).map(cells => "{cells[2]}:{cells[4]}").join(" ")
}
