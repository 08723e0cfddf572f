// What's selected changes only when something is chosen or made.
import test_tabs { BrowserTab, css, open_tab, role }
import ./helpers { press_each, seek, stored_project }

with test_tabs

// A browser tells whatever has the focus that it has lost it, and then that it has it again.
fn leave_and_return(tab: BrowserTab) {
  has_focus = tab.count(css(":focus")) > 0
  if has_focus { tab.fire_event(css(":focus"), "blur") }
  tab.hide()
  tab.show()
  if has_focus { tab.fire_event(css(":focus"), "focus") }
}

test "after a visit to another tab, Delete removes the clip that was just made" {
  (key, left) = each(("s", (29_000, 30_000)), ("d", (29_000, 31_000)))
  tab = open_tab("/")
  seek(tab, 30.0)
  tab.click("Foghorn")
  tab.press(key)
  leave_and_return(tab)
  tab.press("delete")
  expect stored_project(tab).clips_on(3).map(clip => (Int(clip.span.start), Int(clip.span.end)))
    == [left]
}

test "Tab selects each clip and point that it reaches, even the one that had the focus" {
  tab = open_tab("/")
  tab.click("The harbor wakes")
  tab.press("d")
  leave_and_return(tab)
  press_each(tab, ["shift+tab", "tab"])
  expect tab.value("Start (s)") == "2"
  tab.click("0.0 dB at 0:10.50")
  leave_and_return(tab)
  tab.press("tab")
  expect tab.value("Time (s)") == "11.8"
}
