import test_tabs { BrowserTab, css, open_tab, role }

with test_tabs

fn press_each(tab: BrowserTab, keys: [Str]) {
  for key in keys { tab.press(key) }
}

test "a point can be placed with the keyboard alone" {
  tab = open_tab("/")
  tab.focus(role(:button, "Skipper"))
  press_each(tab, ["enter", "shift+right", "e", "tab", "tab", "enter"])
  expect tab.count(css("[aria-label='Skipper track'] [aria-label='0.0 dB at 0:01.00']")) == 1
}

test "the keyboard reaches the same fields as a click, for each track, clip and point" {
  tab = open_tab("/")
  panel = "[aria-label='Selection']"
  names = tab.texts(css(".track-button, .clip b")) + ["0.0 dB at 0:10.50", "+4.0 dB at 0:11.80"]
  expect names.size == 16
  for name in names {
    tab.focus(role(:button, name))
    press_each(tab, ["enter", "e"])
    expect tab.count(css("{panel} input:focus")) == 1
    reached = tab.screen()
    tab.click(role(:button, name))
    expect tab.screen() == reached
  }

  expect tab.is_disabled("Undo")
}

test "Backspace in a menu doesn't delete the point that's selected" {
  tab = open_tab("/")
  tab.click("+4.0 dB at 0:11.80")
  tab.click("Project")
  press_each(tab, ["l", "backspace", "escape"])
  expect tab.count(css(".handle")) == 5
}
