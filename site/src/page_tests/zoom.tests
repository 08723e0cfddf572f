// Zooming and scrolling the timeline.
import test_tabs { css, open_tab, role, wait }
import ../testing/steps { Pointer, drag_by, point_at_time, seek, strip }

with test_tabs

test "zooming closes in on the playhead, and a drag then covers less time" {
  tab = open_tab("/")
  seek(tab, 30.0)
  tab.click("Zoom in")
  tab.press("=")
  expect tab.texts(css("#ruler span")).first() == "0:25"
  expect tab.texts(css(".clip b"))
    == ["Home by noon", "Rain or shine", "Foghorn", "Morning theme", "Homeward"]

  // The helper's 40 seconds are now 10.
  point_at_time(tab, strip("Effects"), 20.0)
  tab.pointer_down()
  point_at_time(tab, strip("Effects"), 22.0)
  tab.pointer_up()
  expect tab.value("Start (s)") == "29.5"
  tab.click("Zoom out")
  tab.click("Zoom out")
  expect tab.is_disabled("Zoom out")
}

test "a close view scrolls, and follows the playhead" {
  tab = open_tab("/")
  for _ in 0..2 { tab.click("Zoom in") }
  tab.type("Scroll the timeline", "20000")
  tab.scroll_by(css("#ruler"), 300.0, 0.0)
  expect tab.texts(css("#ruler span")).first() == "0:23"
  tab.click("Play")
  wait(200ms)
  expect tab.texts(css("#ruler span")).first() == "0:00"
}

test "the timeline grows to hold a clip that's put past its end" {
  tab = open_tab("/")
  tab.click("Foghorn")
  tab.type("Start (s)", "200")
  tab.press("enter")
  expect tab.texts(css("#ruler span")).last() == "3:00" and tab.is_visible(role(:button, "Foghorn"))
}

test "a drag goes on while its clip is out of sight" {
  tab = open_tab("/")
  point_at_time(tab, strip("Effects"), 29.4)
  tab.pointer_down()
  point_at_time(tab, strip("Effects"), 40.5)
  expect tab.count(role(:button, "Foghorn")) == 0
  tab.pointer_up()
  expect tab.value("Start (s)") == "40.1" and tab.count(role(:button, "Foghorn")) == 1
}

test "a close view follows a clip that's moved out of it" {
  tab = open_tab("/")
  for _ in 0..2 { tab.click("Zoom in") }
  tab.click("before dawn")
  tab.type("Start (s)", "27")
  tab.press("enter")
  expect tab.texts(css("#ruler span")).first() == "0:26"
}

// The entry makes the timeline 210 seconds long, so ten pixels are about two seconds.
test "a clip doesn't jump if its drag saves an entry that stretches the timeline" {
  tab = open_tab("/")
  tab.click("Foghorn")
  tab.type("Start (s)", "200")
  drag_by(tab, :mouse, "Ines?", 10.0)
  expect tab.value("Start (s)") == "16"
}

// The ruler is about 1,060 pixels wide.
test "a drag goes as far as the pointer, however the entry that it saves would change the view" {
  tab = open_tab("/")
  pointer = each(Pointer.mouse, :finger)
  for (zooms, entry, seconds_shown) in [(0, "7", 40.0), (0, "200", 210.0), (2, "27", 10.0)] {
    for _ in 0..zooms { tab.click("Zoom in") }
    tab.click("before dawn")
    tab.type("Start (s)", entry)
    drag_by(tab, pointer, "The harbor wakes", 106.0)
    start = tab.value("Start (s)").to_float() else panic("it's a number")
    expect ((start - 2.0) / seconds_shown).to_fixed(2) == "0.10"
    for _ in 0..2 { tab.click("Undo") }
  }
}

test "a close view follows a clip that's dropped outside it" {
  tab = open_tab("/")
  for _ in 0..2 { tab.click("Zoom in") }
  point_at_time(tab, strip("Narrator"), 27.6)
  tab.pointer_down()
  point_at_time(tab, strip("Narrator"), 40.6)
  tab.pointer_up()
  expect tab.value("Start (s)") == "10.05" and tab.is_visible(role(:button, "before dawn"))
}

// The view ends at 20 seconds, and the clip at 28.
test "a clip isn't trimmed by a drag at the edge of the view" {
  tab = open_tab("/")
  tab.click("Zoom in")
  point_at_time(tab, strip("Music"), 39.9)
  tab.pointer_down()
  point_at_time(tab, strip("Music"), 35.9)
  tab.pointer_up()
  expect tab.value("Length (s)") == "28"
}

// Each view is 5 seconds long, and the clip lasts from 16.7 to 22.
test "a drag trims just the ends that are in sight, and otherwise moves the clip" {
  tab = open_tab("/")
  clip = role(:button, "I've fished here for years")
  for _ in 0..3 { tab.click("Zoom in") }
  for first in [16_000, 16_700, 16_800, 17_000, 18_000] {
    tab.type("Scroll the timeline", "{first}")
    width = tab.bounding_box(clip).width
    for (x, is_in_sight) in [(3.0, first <= 16_700), (width - 3.0, first >= 17_000)] {
      tab.point_at(clip, x, 20.0)
      tab.pointer_down()
      tab.point_at(clip, width / 2.0, 20.0)
      tab.pointer_up()
      expect (tab.value("Length (s)") != "5.3") == is_in_sight
      tab.click("Undo")
    }
  }
}
