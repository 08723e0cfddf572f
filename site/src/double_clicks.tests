// A double click's second half lands on whatever its first has uncovered.
import test_tabs { BrowserTab, css, open_tab, role }
import ./helpers { stored_project }
import ./importing { choose_subtitles }
import ./rules/subtitles { srt }
import ./rules/templates

with test_tabs

// Measuring something moves a test to Chromium, where a click lands on what's under it.
fn open_window(browser: Str = "tab") -> BrowserTab {
  tab = open_tab("/", browser: browser)
  tab.resize(1440, 900)
  _ = tab.bounding_box(css("h1"))
  tab
}

fn expect_one_step_and_five_points(tab: BrowserTab) {
  expect stored_project(tab).points.size == 5
  tab.click("Undo")
  expect stored_project(tab) == templates.example() and tab.is_disabled("Undo")
}

test "a double click on Cancel places no point" {
  tab = open_window()
  tab.press_in("Foghorn", "right")
  for button in ["Project", "Start a blank project"] { tab.click(button) }
  tab.double_click("Cancel")
  expect_one_step_and_five_points(tab)
}

test "a double click on Import places no point" {
  tab = open_window()
  choose_subtitles(tab, "Narrator", srt([("Cast off", 1000, 2000)]))
  tab.double_click("Import")
  expect_one_step_and_five_points(tab)
}

test "a double click on Start a blank project adds no clip" {
  tab = open_window()
  tab.click("Project")
  tab.double_click("Start a blank project")
  expect stored_project(tab) == templates.blank()
}
