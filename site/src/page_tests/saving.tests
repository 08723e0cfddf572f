// Keeping the project in the browser, with other tabs open or with storage full.
import test_tabs { BrowserTab, css, open_tab, role }
import ../rules/project { HandPoint }
import ../rules/templates
import ../testing/readings { drawn_volume }
import ../testing/steps {
  choose_from_project_menu, point_at_time, start_blank_project, store_project, strip, swell,
}

with test_tabs

test "two tabs share the project, and neither can undo the other's work" {
  (one, other) = (open_tab("/"), open_tab("/"))
  one.press_in("Foghorn", "right")
  other.press_in("Foghorn", "right")
  expect drawn_volume(one, 28.0, 30.0) == "28.8:0 29.2:-5"
  expect one.is_disabled("Undo") and other.is_enabled("Undo")
}

test "dropping a clip keeps what another tab did to a point during the drag" {
  (one, other) = (open_tab("/"), open_tab("/"))
  point_at_time(one, strip("Narrator"), 4.0)
  one.pointer_down()
  point_at_time(one, strip("Narrator"), 3.0)
  expect drawn_volume(one, 0.1, 1.5) == "0.6:0 1.0:-14"
  other.press_in(swell, "up")
  if each(false, true) { point_at_time(one, strip("Narrator"), 2.5) }
  one.pointer_up()
  expect one.is_visible("+4.5 dB at 0:11.80") and other.is_visible("+4.5 dB at 0:11.80")
}

// A tab that's frozen, or that's been left by a link, doesn't hear what another saves.
fn place_point_unheard(tab: BrowserTab) {
  var newer = templates.example()
  newer.add_point(HandPoint { track: 4, time: 20_000, offset: 3000 })
  store_project(tab, newer, is_heard: false)
}

const their_point = "+3.0 dB at 0:20.00"

test "a tab that wakes shows what another has saved meanwhile, and builds on it" {
  tab = open_tab("/")
  tab.hide()
  place_point_unheard(tab)
  tab.show()
  tab.press_in("Foghorn", "right")
  tab.hide()
  tab.show()
  expect tab.value("Start (s)") == "29.1" and tab.is_enabled("Undo")
  tab.reload()
  expect tab.is_visible(their_point)
}

type Way = delete | slide | undo | redo | replace

// Foghorn is selected, and there's a step to undo and one to redo.
fn open_edited_tab() -> BrowserTab {
  tab = open_tab("/")
  tab.focus("Foghorn")
  for key in ["right", "right", "ctrl+z"] { tab.press(key) }
  tab
}

fn save_by(tab: BrowserTab, way: Way) {
  match way {
    :delete => tab.press("delete")
    :slide => tab.type("Hold", "0")
    :undo => tab.click("Undo")
    :redo => tab.click("Redo")
    :replace => {
      start_blank_project(tab)
      tab.click("Replace")
    }
  }
}

test "no way of saving overwrites work that this tab hasn't shown" {
  tab = open_edited_tab()
  place_point_unheard(tab)
  theirs = tab.stored(:local, "project")
  save_by(tab, each(Way.delete, :slide, :undo, :redo, :replace))
  expect tab.stored(:local, "project") == theirs
  expect tab.is_visible(their_point) and tab.is_disabled("Undo") and tab.is_disabled("Redo")
  expect tab.is_visible("Another tab has changed the project, so try that again.")
}

test "edits that there's no room to save stay on the page" {
  tab = open_tab("/")
  tab.press_in("Foghorn", "right")
  tab.set_storage_full(true)
  tab.press("right")
  tab.hide()
  tab.show()
  tab.press("right")
  expect tab.value("Start (s)") == "29.3"
  expect tab.is_visible("Your changes couldn't be saved on this device.")
}

// The test's tab always agrees to leave.
fn asks_at_reload(tab: BrowserTab) -> Bool {
  earlier = tab.browser_messages().size
  tab.reload()
  tab.browser_messages()[earlier..] == ["Leave site?"]
}

test "the browser asks before a reload loses a move, until a later save succeeds" {
  tab = open_tab("/")
  tab.set_storage_full(true)
  tab.press_in("Foghorn", "right")
  expect tab.value("Start (s)") == "29.1" and asks_at_reload(tab)

  tab.press_in("Foghorn", "right")
  tab.set_storage_full(false)
  tab.press("right")
  expect not asks_at_reload(tab)
  tab.click("Foghorn")
  expect tab.value("Start (s)") == "29.2"
}

test "however a change was made, the browser asks just when a reload would lose it" {
  set_time_limit(2m)
  tab = open_edited_tab()
  before = tab.stored(:local, "project")
  is_full = each(false, true)
  tab.set_storage_full(is_full)
  save_by(tab, each(Way.delete, :slide, :undo, :redo, :replace))
  is_lost = tab.stored(:local, "project") == before
  expect is_lost == is_full and asks_at_reload(tab) == is_lost
}

test "with nothing to lose, the browser doesn't ask, even if storage is full" {
  tab = open_tab("/")
  tab.press_in("Foghorn", "right")
  tab.set_storage_full(true)
  for button in ["Ines?", "Play"] { tab.click(button) }
  start_blank_project(tab)
  expect tab.is_visible("Replace this project?") and not asks_at_reload(tab)
}

test "unsaved work can be saved to a file without a question, but leaving the page asks" {
  tab = open_tab("/")
  tab.set_storage_full(true)
  tab.press_in("Foghorn", "right")
  choose_from_project_menu(tab, "Save to a file")
  expect tab.downloads()[0].text().contains("29100") and tab.browser_messages().is_empty()
  tab.visit("/?elsewhere")
  expect tab.browser_messages() == ["Leave site?"]
}

test "a tab whose save has failed doesn't go on to erase another tab's point" {
  (one, other) = (open_tab("/"), open_tab("/"))
  one.set_storage_full(true)
  one.press_in("Foghorn", "right")
  one.set_storage_full(false)
  other.click(role(:button, "Music"))
  other.click("Add a point at the playhead")
  one.press("right")
  expect other.count(css(".handle")) == 6
}

test "after a failed save, no way of saving overwrites another tab's work, and leaving asks" {
  set_time_limit(2m)
  tab = open_edited_tab()
  tab.set_storage_full(true)

  // This leaves two unsaved steps, so that there's still one to lose after an Undo.
  for key in ["right", "right", "right", "ctrl+z"] { tab.press(key) }
  tab.set_storage_full(false)
  place_point_unheard(tab)
  theirs = tab.stored(:local, "project")
  save_by(tab, each(Way.delete, :slide, :undo, :redo, :replace))
  expect tab.stored(:local, "project") == theirs
  expect tab.is_visible("Your changes couldn't be saved on this device.") and asks_at_reload(tab)
  tab.press_in(their_point, "up")
  expect not asks_at_reload(tab) and tab.is_visible("+3.5 dB at 0:20.00")
}

test "the browser stops asking once every unsaved change has been undone" {
  tab = open_tab("/")
  if each(false, true) { tab.press_in("Ines?", "right") }
  tab.set_storage_full(true)
  tab.press_in("Foghorn", "right")
  (keys, asks) = each(("ctrl+z", false), ("right ctrl+z", true), ("ctrl+z ctrl+shift+z", true))
  for key in keys.words() { tab.press(key) }
  expect asks_at_reload(tab) == asks
}
