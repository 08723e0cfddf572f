import test_tabs { css, open_tab }
import ./testing/steps { choose_from_project_menu, open_project_file, start_blank_project, swell }
import ./testing/subtitle_files { first_cut }

with test_tabs

test "a project that's saved to a file can be opened again" {
  tab = open_tab("/")
  tab.press_in(swell, "up")
  choose_from_project_menu(tab, "Save to a file")
  start_blank_project(tab)
  tab.click("Replace")
  expect tab.texts(css(".track-button")) == ["Voice", "Music"] and tab.count(css(".clip")) == 0
  open_project_file(tab, tab.downloads()[0].body)
  expect tab.is_visible("+4.5 dB at 0:11.80") and tab.count(css(".clip")) == 10
}

test "work is replaced only after a yes, and Undo brings it back" {
  tab = open_tab("/")
  tab.press_in("Foghorn", "delete")
  choose_from_project_menu(tab, "Load the example")
  tab.click("Cancel")
  expect tab.count(css(".clip")) == 9
  choose_from_project_menu(tab, "Load the example")
  tab.click("Replace")
  expect tab.count(css(".clip")) == 10 and tab.is_visible("Try it")
  tab.click("Undo")
  expect tab.count(css(".clip")) == 9
}

test "a file that isn't a project changes nothing" {
  tab = open_tab("/")
  tab.add_file("other.json", "application/json", each(`{}`, `[]`, "hello").bytes)
  tab.drop_files(css(".timeline"), ["other.json"])
  expect tab.is_visible("That file isn't a project that was saved here.")
    and tab.is_disabled("Undo")
}

test "the page says so if what it kept can't be read" {
  tab = open_tab("/")
  tab.store(:local, "project", "damaged")
  tab.reload()
  expect tab.has_text(css(".alert"), "couldn't be read") and tab.count(css(".clip")) == 10
}

test "a file isn't a project just because it has a next_id" {
  tab = open_tab("/")
  text = each(`{"orders":[],"next_id":5}`, `{"next_id":9223372036854775807}`)
  open_project_file(tab, text.bytes)
  expect tab.is_visible("That file isn't a project that was saved here.")
    and tab.is_disabled("Undo")
}

test "subtitles that are dropped or opened get a notice of how to import them, as Help says too" {
  set_time_limit(2m)
  tab = open_tab("/")
  tab.add_file("film.txt", "text/plain", each(first_cut, "WEBVTT", "1\n0:01,x --> 0:02\nHi").bytes)
  if each(true, false) {
    tab.drop_files(css(".timeline"), ["film.txt"])
  } else {
    tab.type(css("input[type=file]"), "film.txt")
  }

  expect tab.is_visible("Those are subtitles. Select a voice track, and choose Import subtitles.")
    and tab.is_disabled("Undo")
  tab.click("Help")
  expect tab.has_text(css("dialog"), "Import subtitles from a voice track's Selection panel")
}
