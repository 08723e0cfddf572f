import test_tabs { BrowserTab, css, open_tab, role }

with test_tabs

fn press_each(tab: BrowserTab, keys: [Str]) {
  for key in keys { tab.press(key) }
}

test "a point can be placed with the keyboard alone" {
  tab = open_tab("/")
  tab.focus(role(:button, "Skipper"))
  press_each(tab, ["enter", "shift+right", "e", "tab", "tab", "enter"])
  expect tab.count(css("[aria-label='Skipper track'] [aria-label='0.0 dB at 0:01.00']")) == 1
}
