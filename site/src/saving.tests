import json
import test_tabs { BrowserTab, open_tab }
import ./rules/project { HandPoint }
import ./rules/templates

with test_tabs

// A tab that's frozen, or that's been left by a link, doesn't hear what another saves.
fn place_point_unheard(tab: BrowserTab) {
  var newer = templates.example()
  newer.add_point(HandPoint { track: 4, time: 20_000, offset: 3000 })
  tab.store(:local, "project", json.encode(newer), is_heard: false)
}

const their_point = "+3.0 dB at 0:20.00"

test "a tab that wakes shows what another has saved meanwhile, and builds on it" {
  tab = open_tab("/")
  tab.hide()
  place_point_unheard(tab)
  tab.show()
  tab.press_in("Foghorn", "right")
  tab.hide()
  tab.show()
  expect tab.value("Start (s)") == "29.1" and tab.is_enabled("Undo")
  tab.reload()
  expect tab.is_visible(their_point)
}

type Way = delete | slide | undo | redo | replace

test "no way of saving overwrites work that this tab hasn't shown" {
  tab = open_tab("/")
  tab.focus("Foghorn")
  for key in ["right", "right", "ctrl+z"] { tab.press(key) }
  place_point_unheard(tab)
  theirs = tab.stored(:local, "project")
  match each(Way.delete, :slide, :undo, :redo, :replace) {
    :delete => tab.press("delete")
    :slide => tab.type("Hold", "0")
    :undo => tab.click("Undo")
    :redo => tab.click("Redo")
    :replace => for button in ["Project", "Start a blank project", "Replace"] { tab.click(button) }
  }

  expect tab.stored(:local, "project") == theirs
  expect tab.is_visible(their_point) and tab.is_disabled("Undo") and tab.is_disabled("Redo")
  expect tab.is_visible("Another tab has changed the project, so try that again.")
}

test "edits that there's no room to save stay on the page" {
  tab = open_tab("/")
  tab.press_in("Foghorn", "right")
  tab.set_storage_full(true)
  tab.press("right")
  tab.hide()
  tab.show()
  tab.press("right")
  expect tab.value("Start (s)") == "29.3"
  expect tab.is_visible("Your changes couldn't be saved on this device.")
}

// The test's tab always agrees to leave.
fn asks_at_reload(tab: BrowserTab) -> Bool {
  earlier = tab.browser_messages().size
  tab.reload()
  tab.browser_messages()[earlier..] == ["Leave site?"]
}

test "the browser asks before a reload loses a move, until a later save succeeds" {
  tab = open_tab("/")
  tab.set_storage_full(true)
  tab.press_in("Foghorn", "right")
  expect tab.value("Start (s)") == "29.1" and asks_at_reload(tab)

  tab.press_in("Foghorn", "right")
  tab.set_storage_full(false)
  tab.press("right")
  expect not asks_at_reload(tab)
  tab.click("Foghorn")
  expect tab.value("Start (s)") == "29.2"
}
