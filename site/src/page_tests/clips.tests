// Dragging, trimming, adding, duplicating and splitting clips.
import test_tabs { BrowserTab, css, open_tab, role }
import ../testing/readings { drawn_volume, exported, exported_points, stored_project }
import ../testing/steps { drag_by, give_extra_dip, point_at_time, seek, start_drag, strip }

with test_tabs

const first_dip = "1.6:0 2.0:-14 9.5:-14"

test "the dips follow a clip as it's dragged, and the whole drag is one step for Undo" {
  tab = open_tab("/")
  start_drag(tab, 4.0, 3.7)
  expect drawn_volume(tab, 0.1, 10.0) == "1.3:0 1.7:-14 9.5:-14"
  point_at_time(tab, strip("Narrator"), 3.0)
  tab.pointer_up()
  with_long_pause = "0.6:0 1.0:-14 5.0:-14 5.8:0 6.4:0 6.8:-14 9.5:-14"
  expect drawn_volume(tab, 0.1, 10.0) == with_long_pause
  tab.click("Undo")
  expect drawn_volume(tab, 0.1, 10.0) == first_dip and tab.is_disabled("Undo")
  tab.press("ctrl+shift+z")
  tab.reload()
  expect drawn_volume(tab, 0.1, 10.0) == with_long_pause
}

test "Escape cancels a drag, and other keys wait until it's over" {
  tab = open_tab("/")
  start_drag(tab, 4.0, 3.0)
  expect drawn_volume(tab, 0.1, 1.5) == "0.6:0 1.0:-14"
  tab.press("delete")
  tab.press("escape")
  tab.pointer_up()
  expect drawn_volume(tab, 0.1, 10.0) == first_dip and tab.is_disabled("Undo")
}

test "a touch that's interrupted leaves the clip where it was" {
  tab = open_tab("/")
  tab.finger_down(strip("Narrator"), 110.0, 30.0)
  tab.finger_move(strip("Narrator"), 70.0, 30.0)
  expect drawn_volume(tab, 0.1, 10.0) != first_dip
  tab.cancel_touch()
  expect drawn_volume(tab, 0.1, 10.0) == first_dip
}

test "dragging an edge trims the clip" {
  tab = open_tab("/")
  start_drag(tab, 2.1, 3.1)
  tab.pointer_up()
  start_drag(tab, 9.4, 8.4)
  tab.pointer_up()
  expect drawn_volume(tab, 0.1, 10.0) == "2.6:0 3.0:-14 8.5:-14 9.3:0"
}

test "with Shift, the later speech moves too" {
  tab = open_tab("/")
  tab.key_down("shift")
  start_drag(tab, 4.0, 3.0)
  tab.pointer_up()
  expect drawn_volume(tab, 0.1, 10.0) == "0.6:0 1.0:-14 8.5:-14 9.3:0"
}

test "a short clip can still be reached under a longer one" {
  tab = open_tab("/")
  seek(tab, 28.5)
  tab.click("Add a clip to Effects")
  tab.click("Foghorn")
  expect tab.value("Start (s)") == "29"
}

test "a clip or a point is added at the playhead, and asking twice makes only one point" {
  tab = open_tab("/")
  seek(tab, 12.5)
  tab.click("Add a clip to Effects")
  expect tab.value("Start (s)") == "12.5"
  tab.click(role(:button, "Music"))
  tab.double_click("Add a point at the playhead")
  expect tab.count(css(".handle")) == 6 and tab.value("Change (dB)") == "2"
}

test "a clip is split only if the playhead is inside it, and a copy follows its original" {
  tab = open_tab("/")
  tab.press_in("Foghorn", "s")
  expect tab.is_visible("Put the playhead inside the clip to split it.")
  seek(tab, 30.5)
  tab.click("Split at the playhead")
  expect tab.value("Start (s)") == "30.5" and tab.value("Length (s)") == "0.5"
  tab.click("Duplicate")
  expect tab.value("Start (s)") == "31" and tab.count(role(:button, "Foghorn")) == 3
}

test "a duplicate at the end of the timeline starts early, and the export stops there" {
  tab = open_tab("/")
  tab.click("Foghorn")
  tab.type("Start (s)", "35997")
  tab.click("Duplicate")
  expect tab.value("Start (s)") == "35998"
  expect exported_points(tab).ends_with(" 35996.600:-18.000 35997.000:-23.000 36000.000:-23.000")
}

// Each split leaves the second part selected, so the times have to be in order.
fn split(tab: BrowserTab, name: Str, times: [F64]) {
  tab.focus(role(:button, name))
  for seconds in times {
    seek(tab, seconds)
    tab.click("Split at the playhead")
  }

  expect tab.count(role(:button, name)) == times.size + 1
}

test "splitting a line just after a pause changes neither the preview nor the export" {
  tab = open_tab("/")
  before = exported(tab)
  tab.press("escape")
  split(tab, "I've fished here for years", [17.1])
  expect tab.texts(css(".volume-now")) == ["−9.0 dB"]
  expect exported(tab) == before and tab.is_visible("Export 28 volume points")
}

test "a word that's split out of a line isn't counted or hatched as a pause" {
  tab = open_tab("/")
  hatched = tab.bounding_boxes(css(".bridged"))
  split(tab, "The harbor wakes", [3.0, 4.0])
  expect tab.is_visible("3 pauses bridged")
  expect tab.bounding_boxes(css(".bridged")) == hatched
}

test "each part of a split line has its own name, loudness and speech check" {
  tab = open_tab("/")
  split(tab, "The harbor wakes", [5.0])
  tab.type("Name", "wakes")
  tab.type("Loudness (dB)", "-25")
  tab.press("enter")
  expect tab.is_visible("2 warnings") and tab.is_visible("“wakes”")
  tab.click("The harbor wakes")
  expect tab.value("Loudness (dB)") == "-16" and tab.is_visible("3 pauses bridged")
}

test "an extra dip goes along with a drag, a trim and both parts of a split" {
  tab = open_tab("/")
  give_extra_dip(tab, "Foghorn", "2.5")
  drag_by(tab, :mouse, "Foghorn", 26.0)
  tab.type("Length (s)", "3")
  seek(tab, 31.0)
  tab.click("Split at the playhead")
  marked = stored_project(tab).clips.values().filter(clip => clip.extra_dip != 0)
  expect marked.map(clip => (Int(clip.span.start), Int(clip.span.end), Int(clip.extra_dip)))
    == [(30_000, 31_000, 2500), (31_000, 33_000, 2500)]
}
