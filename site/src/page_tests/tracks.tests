// Adding and deleting tracks.
import test_tabs { css, open_tab, role }
import ../rules/templates
import ../testing/readings { drawn_volume, exported_points, exported_rows, stored_project }
import ../testing/steps { point_at_time, start_blank_project, strip }

with test_tabs

test "the music gives way to a new voice as soon as it has a clip" {
  tab = open_tab("/")
  tab.click("Add track")
  tab.click("Voice")
  tab.type("Name", "Guest")
  tab.press("enter")
  expect tab.texts(css(".track-button")) == ["Narrator", "Skipper", "Guest", "Effects", "Music"]
  point_at_time(tab, strip("Guest"), 28.5)
  tab.double_click(strip("Guest"))
  expect tab.value("Name") == "Clip 1"
  expect drawn_volume(tab, 28.0, 32.5) == "28.1:0 28.5:-12 31.5:-12 32.3:0"
}

test "new music gives way to the voices and the effects, but not to other music" {
  tab = open_tab("/")
  tab.click("Add track")
  tab.click(role(:menuitem, "Music"))
  expect tab.value("Dip under Skipper") == "12000" and tab.value("Dip under Effects") == "5000"
  expect not tab.is_checked("Give way to Music")
}

test "one music track can give way to another, and each is exported under its own number" {
  tab = open_tab("/")
  start_blank_project(tab)
  tab.click("Add a clip to Music")
  tab.type("Start (s)", "5")
  for button in ["Add track", role(:menuitem, "Music"), "Give way to Music"] { tab.click(button) }
  expect exported_rows(tab).map(cells => "{cells[0]} {cells[1]} {cells[2]}:{cells[4]}") == [
    "2 Music 0.000:0.000",
    "3 Music 1 0.000:0.000",
    "3 Music 1 4.600:0.000",
    "3 Music 1 5.000:-6.000",
    "3 Music 1 25.000:-6.000",
    "3 Music 1 25.800:0.000",
  ]
}

test "deleting a voice takes its dips and its warning, and leaves the music's points" {
  tab = open_tab("/")
  for button in [role(:button, "Skipper"), "Delete track"] { tab.click(button) }
  expect tab.is_visible("1 pause bridged") and tab.is_visible("No music is in the way of speech.")
  expect stored_project(tab).points == templates.example().points
  expect exported_rows(tab).size == 26
  expect exported_points(tab)
    .contains("16.000:-14.000 16.800:0.000 20.100:0.000 20.500:-14.000 23.000:-14.000 23.800:0.000")
}

test "every track can be deleted, and Undo brings back the points too" {
  tab = open_tab("/")
  for name in ["Narrator", "Skipper", "Effects", "Music"] {
    tab.click(role(:button, name))
    tab.click("Delete track")
  }

  expect tab.is_visible("There are no tracks. Add a voice and some music to begin.")
  tab.click("Play")
  tab.click("Undo")
  expect tab.count(css(".handle")) == 5
}
