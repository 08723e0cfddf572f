import test_tabs { BrowserTab, css, open_tab, role }
import ./testing/readings { exported }
import ./testing/steps { seek }

with test_tabs

// Each split leaves the second part selected, so the times have to be in order.
fn split(tab: BrowserTab, name: Str, times: [F64]) {
  tab.focus(role(:button, name))
  for seconds in times {
    seek(tab, seconds)
    tab.click("Split at the playhead")
  }

  expect tab.count(role(:button, name)) == times.size + 1
}

test "splitting a line just after a pause changes neither the preview nor the export" {
  tab = open_tab("/")
  before = exported(tab)
  tab.press("escape")
  split(tab, "I've fished here for years", [17.1])
  expect tab.texts(css(".volume-now")) == ["−9.0 dB"]
  expect exported(tab) == before and tab.is_visible("Export 28 volume points")
}

test "a word that's split out of a line isn't counted or hatched as a pause" {
  tab = open_tab("/")
  hatched = tab.bounding_boxes(css(".held"))
  split(tab, "The harbor wakes", [3.0, 4.0])
  expect tab.is_visible("3 pauses bridged")
  expect tab.bounding_boxes(css(".held")) == hatched
}

test "each part of a split line has its own name, loudness and speech check" {
  tab = open_tab("/")
  split(tab, "The harbor wakes", [5.0])
  tab.type("Name", "wakes")
  tab.type("Loudness (dB)", "-25")
  tab.press("enter")
  expect tab.is_visible("2 warnings") and tab.is_visible("“wakes”")
  tab.click("The harbor wakes")
  expect tab.value("Loudness (dB)") == "-16" and tab.is_visible("3 pauses bridged")
}
