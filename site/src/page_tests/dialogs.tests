// A key or a double click in a dialog or a menu doesn't reach what's behind it.
import test_tabs { BrowserTab, css, open_tab, role }
import ../rules/templates
import ../state/commands { Action }
import ../testing/readings { stored_project }
import ../testing/steps {
  choose_from_project_menu, choose_subtitles, open_in_chromium, press_each, start_blank_project,
  swell,
}
import ../testing/subtitle_files { srt }

with test_tabs

test "Backspace in a menu doesn't delete the point that's selected" {
  tab = open_tab("/")
  tab.click(swell)
  tab.click("Project")
  press_each(tab, ["l", "backspace", "escape"])
  expect tab.count(css(".handle")) == 5
}

// Space is left out, since it picks an item or presses a button.
test "no shortcut reaches the timeline from a menu or a dialog" {
  tab = open_tab("/")
  tab.click("Foghorn")
  before = tab.screen()
  shortcuts = Action.all.filter(each => each != :play).map(each => each.keys.replace("mod", "ctrl"))
  for opener in ["Project", "Add track", "Help"] {
    tab.click(opener)
    for key in shortcuts + ["backspace"] {
      tab.press(key)
      expect tab.stored(:local, "project") is none
    }

    tab.press("escape")
    tab.click("Foghorn")
    expect tab.screen() == before
  }
}

test "the shortcuts don't reach the timeline behind the dialog" {
  tab = open_tab("/")
  tab.click("Foghorn")
  tab.click("Export")
  tab.press("delete")
  tab.press("escape")
  expect tab.count(role(:dialog)) == 0 and tab.is_disabled("Undo")
}

// At this size, the dialogs and menus open over the plot and the clips.
fn open_window(browser: Str = "tab") -> BrowserTab {
  tab = open_in_chromium(browser: browser)
  tab.resize(1440, 900)
  tab
}

fn expect_one_step_and_five_points(tab: BrowserTab) {
  expect stored_project(tab).points.size == 5
  tab.click("Undo")
  expect stored_project(tab) == templates.example() and tab.is_disabled("Undo")
}

test "a double click on Cancel places no point" {
  tab = open_window()
  tab.press_in("Foghorn", "right")
  start_blank_project(tab)
  tab.double_click("Cancel")
  expect_one_step_and_five_points(tab)
}

test "a double click on Import places no point" {
  tab = open_window()
  choose_subtitles(tab, "Narrator", srt([("Cast off", 1000, 2000)]))
  tab.double_click("Import")
  expect_one_step_and_five_points(tab)
}

test "a double click on Start a blank project adds no clip" {
  tab = open_window()
  tab.click("Project")
  tab.double_click("Start a blank project")
  expect stored_project(tab) == templates.blank()
}

type Popup = project_menu | track_menu | help | exporting | replacing | importing

// There's work to lose, and a selection.
fn open_popup(popup: Popup, browser: Str) -> BrowserTab {
  tab = open_window(browser: browser)
  tab.press_in("Foghorn", "right")
  match popup {
    :project_menu => tab.click("Project")
    :track_menu => tab.click("Add track")
    :help => tab.click("Help")
    :exporting => tab.click("Export")
    :replacing => choose_from_project_menu(tab, "Load the example")
    :importing => choose_subtitles(tab, "Narrator", srt([("Cast off", 1000, 2000)]))
  }

  tab
}

// What's shown, what's saved, how many files there are, and what has the focus.
fn outcome(tab: BrowserTab) -> (Text, Text?, Int, List<Text>) {
  (tab.screen(), tab.stored(:local, "project"), tab.downloads().size, tab.texts(css(":focus")))
}

// It finds the controls in the page, so one that's added later is tried too.
test "a double click on any dialog's button or menu's item does just what one click does" {
  set_time_limit(3m)
  popup = Popup.all[each(0..Popup.all.size)]
  controls = ":is(dialog button, [role=menuitem])"
  names = open_popup(popup, "listing").texts(css(controls))
  expect not names.is_empty()
  for i, name in names {
    (once, twice) = (open_popup(popup, "once {i}"), open_popup(popup, "twice {i}"))
    once.click(css(controls, text: name))
    twice.double_click(css(controls, text: name))
    expect outcome(twice) == outcome(once)
    for tab in [once, twice] { tab.close() }
  }
}

test "a double click that begins outside a dialog adds nothing to what's behind it" {
  tab = open_window()
  behind = tab.bounding_box(css(each(".plot", ".kind-effect .strip")))
  tab.click("Export")
  dialog = tab.bounding_box(css("dialog"))
  (x, y) = (behind.x + behind.width - 20.0, behind.y + 20.0)
  tab.point_at(css("dialog"), x - dialog.x, y - dialog.y)
  tab.double_click(css("dialog"))
  expect not tab.is_visible(role(:dialog)) and stored_project(tab) == templates.example()
}
