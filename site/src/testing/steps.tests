// What the page tests do to the page.
import json
import test_tabs { BrowserTab, css, open_tab, role }
import ../rules/project { Project }

// The example's loudest point.
pub const swell = "+4.0 dB at 0:11.80"

pub const extra_dip_field = "Extra dip (dB)"
pub const extra_dip_mark = css(".extra-dip")

pub fn strip(track: Str) -> Text { css("[aria-label='{track} track'] .strip") }

// Only Chromium sends a click to whatever is under it, and has an Undo of its own for typing.
// Measuring something moves a test there.
pub fn open_in_chromium(browser: Str = "tab") -> BrowserTab {
  tab = open_tab("/", browser: browser)
  _ = tab.bounding_box(css("h1"))
  tab
}

pub fn choose_from_project_menu(tab: BrowserTab, item: Str) {
  tab.click("Project")
  tab.click(item)
}

// If there's work to lose, this leaves the page asking whether to replace it.
pub fn start_blank_project(tab: BrowserTab) {
  choose_from_project_menu(tab, "Start a blank project")
}

// The page takes this for another tab's save.
pub fn store_project(tab: BrowserTab, project: Project, is_heard: Bool = true) {
  tab.store(:local, "project", json.encode(project), is_heard: is_heard)
}

pub fn open_project_file(tab: BrowserTab, file: [u8]) {
  tab.add_file("film.json", "application/json", file)
  tab.type(css("input[type=file]"), "film.json")
}

pub fn choose_subtitles(tab: BrowserTab, track: Str, file: [u8]) {
  tab.click(role(:button, track))
  tab.add_file("film.srt", "text/plain", file)
  tab.type(css("[aria-label='Selection'] input[type=file]"), "film.srt")
}

pub fn import_subtitles(tab: BrowserTab, track: Str, file: [u8]) {
  choose_subtitles(tab, track, file)
  tab.click("Import")
}

pub fn give_extra_dip(tab: BrowserTab, name: Str, decibels: Str) {
  tab.click(role(:button, name))
  tab.type(extra_dip_field, decibels)
  tab.press("enter")
}

// Gives the track that's selected a point, by typing.
pub fn add_point(tab: BrowserTab, seconds: Str, decibels: Str) {
  tab.click("Add a point at the playhead")
  tab.type("Time (s)", seconds)
  tab.type("Change (dB)", decibels)
  tab.press("enter")
}

pub fn press_each(tab: BrowserTab, keys: [Str]) {
  for key in keys { tab.press(key) }
}

// Moves the pointer over a time, while the timeline shows its first 40 seconds.
pub fn point_at_time(tab: BrowserTab, target: Str, seconds: F64, y: F64 = 30.0) {
  tab.point_at(target, tab.bounding_box(target).width * seconds / 40.0, y)
}

// Moves the pointer over a time and a level, in a plot that goes down to −24 dB.
pub fn point_at_level(tab: BrowserTab, seconds: F64, decibels: F64) {
  plot = css(".plot")
  point_at_time(tab, plot, seconds, y: tab.bounding_box(plot).height * (12.0 - decibels) / 36.0)
}

pub fn seek(tab: BrowserTab, seconds: F64) {
  point_at_time(tab, css("#ruler"), seconds, y: 10.0)
  tab.pointer_down()
  tab.pointer_up()
}

// Presses in the narrator's track at one time, and moves to another without letting go.
pub fn start_drag(tab: BrowserTab, from: F64, to: F64) {
  point_at_time(tab, strip("Narrator"), from)
  tab.pointer_down()
  point_at_time(tab, strip("Narrator"), to)
}

pub type Pointer = mouse | finger

// Drags the target sideways, from its middle.
pub fn drag_by(tab: BrowserTab, pointer: Pointer, target: Str, pixels: F64) {
  // It's measured against the timeline, since the target moves.
  timeline = css(".timeline")
  (held, frame) = (tab.bounding_box(target), tab.bounding_box(timeline))
  (x, y) = (held.x + held.width / 2.0 - frame.x, held.y + held.height / 2.0 - frame.y)
  match pointer {
    :mouse => {
      tab.point_at(timeline, x, y)
      tab.pointer_down()
      tab.point_at(timeline, x + pixels, y)
      tab.pointer_up()
    }
    :finger => {
      tab.finger_down(timeline, x, y)
      tab.finger_move(timeline, x + pixels, y)
      tab.finger_up()
    }
  }
}
