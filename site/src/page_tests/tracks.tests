// Adding and deleting tracks.
import test_tabs { css, open_tab, role }
import ../testing/readings { drawn_volume }
import ../testing/steps { point_at_time, strip }

with test_tabs

test "the music gives way to a new voice as soon as it has a clip" {
  tab = open_tab("/")
  tab.click("Add track")
  tab.click("Voice")
  tab.type("Name", "Guest")
  tab.press("enter")
  expect tab.texts(css(".track-button")) == ["Narrator", "Skipper", "Guest", "Effects", "Music"]
  point_at_time(tab, strip("Guest"), 28.5)
  tab.double_click(strip("Guest"))
  expect tab.value("Name") == "Clip 1"
  expect drawn_volume(tab, 28.0, 32.5) == "28.1:0 28.5:-12 31.5:-12 32.3:0"
}

test "new music gives way to the voices and the effects, but not to other music" {
  tab = open_tab("/")
  tab.click("Add track")
  tab.click(role(:menuitem, "Music"))
  expect tab.value("Dip under Skipper") == "12000" and tab.value("Dip under Effects") == "5000"
  expect not tab.is_checked("Give way to Music")
}

test "every track can be deleted, and Undo brings back the points too" {
  tab = open_tab("/")
  for name in ["Narrator", "Skipper", "Effects", "Music"] {
    tab.click(role(:button, name))
    tab.click("Delete track")
  }

  expect tab.is_visible("There are no tracks. Add a voice and some music to begin.")
  tab.click("Play")
  tab.click("Undo")
  expect tab.count(css(".handle")) == 5
}
