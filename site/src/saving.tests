import json
import test_tabs { BrowserTab, open_tab }
import ./rules/project { HandPoint }
import ./rules/templates

with test_tabs

// A tab that's frozen, or that's been left by a link, doesn't hear what another saves.
fn place_point_unheard(tab: BrowserTab) {
  var newer = templates.example()
  newer.add_point(HandPoint { track: 4, time: 20_000, offset: 3000 })
  tab.store(:local, "project", json.encode(newer), is_heard: false)
}

const their_point = "+3.0 dB at 0:20.00"

test "a tab that wakes shows what another has saved meanwhile, and builds on it" {
  tab = open_tab("/")
  tab.hide()
  place_point_unheard(tab)
  tab.show()
  tab.press_in("Foghorn", "right")
  expect tab.value("Start (s)") == "29.1"
  tab.reload()
  expect tab.is_visible(their_point)
}
