import test_tabs { css, open_tab, role }
import ./testing/readings { drawn_volume }
import ./testing/steps { point_at_time, seek, strip }

with test_tabs

test "the music gives way to a new voice as soon as it has a clip" {
  tab = open_tab("/")
  tab.click("Add track")
  tab.click("Voice")
  tab.type("Name", "Guest")
  tab.press("enter")
  expect tab.texts(css(".track-button")) == ["Narrator", "Skipper", "Guest", "Effects", "Music"]
  point_at_time(tab, strip("Guest"), 28.5)
  tab.double_click(strip("Guest"))
  expect tab.value("Name") == "Clip 1"
  expect drawn_volume(tab, 28.0, 32.5) == "28.1:0 28.5:-12 31.5:-12 32.3:0"
}

test "new music gives way to the voices and the effects, but not to other music" {
  tab = open_tab("/")
  tab.click("Add track")
  tab.click(role(:menuitem, "Music"))
  expect tab.value("Dip under Skipper") == "12000" and tab.value("Dip under Effects") == "5000"
  expect not tab.is_checked("Give way to Music")
}

test "a clip is split only if the playhead is inside it, and a copy follows its original" {
  tab = open_tab("/")
  tab.press_in("Foghorn", "s")
  expect tab.is_visible("Put the playhead inside the clip to split it.")
  seek(tab, 30.5)
  tab.click("Split at the playhead")
  expect tab.value("Start (s)") == "30.5" and tab.value("Length (s)") == "0.5"
  tab.click("Duplicate")
  expect tab.value("Start (s)") == "31" and tab.count(role(:button, "Foghorn")) == 3
}

test "a clip or a point is added at the playhead, and asking twice makes only one point" {
  tab = open_tab("/")
  seek(tab, 12.5)
  tab.click("Add a clip to Effects")
  expect tab.value("Start (s)") == "12.5"
  tab.click(role(:button, "Music"))
  tab.double_click("Add a point at the playhead")
  expect tab.count(css(".handle")) == 6 and tab.value("Change (dB)") == "2"
}

test "every track can be deleted, and Undo brings back the points too" {
  tab = open_tab("/")
  for name in ["Narrator", "Skipper", "Effects", "Music"] {
    tab.click(role(:button, name))
    tab.click("Delete track")
  }

  expect tab.is_visible("There are no tracks. Add a voice and some music to begin.")
  tab.click("Play")
  tab.click("Undo")
  expect tab.count(css(".handle")) == 5
}

test "a short clip can still be reached under a longer one" {
  tab = open_tab("/")
  seek(tab, 28.5)
  tab.click("Add a clip to Effects")
  tab.click("Foghorn")
  expect tab.value("Start (s)") == "29"
}
