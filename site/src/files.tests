import test_tabs { BrowserTab, css, open_tab }
import ./rules/subtitles { first_cut }

with test_tabs

fn choose(tab: BrowserTab, item: Str) {
  tab.click("Project")
  tab.click(item)
}

test "a project that's saved to a file can be opened again" {
  tab = open_tab("/")
  tab.press_in("+4.0 dB at 0:11.80", "up")
  choose(tab, "Save to a file")
  choose(tab, "Start a blank project")
  tab.click("Replace")
  expect tab.texts(css(".track-button")) == ["Voice", "Music"] and tab.count(css(".clip")) == 0
  tab.add_file("film.json", "application/json", tab.downloads()[0].body)
  tab.type(css("input[type=file]"), "film.json")
  expect tab.is_visible("+4.5 dB at 0:11.80") and tab.count(css(".clip")) == 10
}

test "work is replaced only after a yes, and Undo brings it back" {
  tab = open_tab("/")
  tab.press_in("Foghorn", "delete")
  choose(tab, "Load the example")
  tab.click("Cancel")
  expect tab.count(css(".clip")) == 9
  choose(tab, "Load the example")
  tab.click("Replace")
  expect tab.count(css(".clip")) == 10 and tab.is_visible("Try it")
  tab.click("Undo")
  expect tab.count(css(".clip")) == 9
}

test "a file that isn't a project changes nothing" {
  tab = open_tab("/")
  tab.add_file("other.json", "application/json", each(`{}`, `[]`, "hello").bytes)
  tab.drop_files(css(".timeline"), ["other.json"])
  expect tab.is_visible("That file isn't a project that was saved here.")
    and tab.is_disabled("Undo")
}

test "the page says so if what it kept can't be read" {
  tab = open_tab("/")
  tab.store(:local, "project", "damaged")
  tab.reload()
  expect tab.has_text(css(".alert"), "couldn't be read") and tab.count(css(".clip")) == 10
}

test "a file isn't a project just because it has a next_id" {
  tab = open_tab("/")
  text = each(`{"orders":[],"next_id":5}`, `{"next_id":9223372036854775807}`)
  tab.add_file("other.json", "application/json", text.bytes)
  tab.type(css("input[type=file]"), "other.json")
  expect tab.is_visible("That file isn't a project that was saved here.")
    and tab.is_disabled("Undo")
}

test "subtitles that are dropped or opened get a notice of how to import them, as Help says too" {
  set_time_limit(2m)
  tab = open_tab("/")
  tab.add_file("film.txt", "text/plain", each(first_cut, "WEBVTT", "1\n0:01,x --> 0:02\nHi").bytes)
  if each(true, false) {
    tab.drop_files(css(".timeline"), ["film.txt"])
  } else {
    tab.type(css("input[type=file]"), "film.txt")
  }

  expect tab.is_visible("Those are subtitles. Select a voice track, and choose Import subtitles.")
    and tab.is_disabled("Undo")
  tab.click("Help")
  expect tab.has_text(css("dialog"), "Import subtitles from a voice track's Selection panel")
}
