// What each key does.
import test_tabs { css, open_tab, role }
import ../state/commands { Action }
import ../testing/readings { drawn_volume, stored_project }
import ../testing/steps { press_each, seek, strip, swell }

with test_tabs

test "the keys move and delete the clip that has the focus" {
  tab = open_tab("/")
  tab.press_in("Foghorn", "right")
  expect drawn_volume(tab, 28.0, 32.0) == "28.7:0 29.1:-5 31.1:-5 31.9:0"
  tab.press("backspace")
  expect drawn_volume(tab, 28.0, 32.0) == ""
}

test "a point can be placed with the keyboard alone" {
  tab = open_tab("/")
  tab.focus(role(:button, "Skipper"))
  press_each(tab, ["enter", "shift+right", "e", "tab", "tab", "enter"])
  expect tab.count(css("[aria-label='Skipper track'] [aria-label='0.0 dB at 0:01.00']")) == 1
}

test "the keyboard reaches the same fields as a click, for each track, clip and point" {
  tab = open_tab("/")
  panel = "[aria-label='Selection']"
  names = tab.texts(css(".track-button, .clip b")) + ["0.0 dB at 0:10.50", swell]
  expect names.size == 16
  for name in names {
    tab.focus(role(:button, name))
    press_each(tab, ["enter", "e"])
    expect tab.count(css("{panel} input:focus")) == 1
    reached = tab.screen()
    tab.click(role(:button, name))
    expect tab.screen() == reached
  }

  expect tab.is_disabled("Undo")
}

test "only the arrows and Delete change a point that's selected" {
  tab = open_tab("/")
  var changing = List<Str>()
  for command in Action.all {
    if command is :undo | :redo { continue }
    tab.click(swell)
    tab.press(command.keys)
    if tab.is_enabled("Undo") {
      changing.push(command.keys)
      tab.click("Undo")
    }
  }

  expect changing == ["left", "right", "shift+left", "shift+right", "up", "down", "delete"]
}

test "D and S do nothing to a track" {
  tab = open_tab("/")
  tab.click(role(:button, "Music"))
  press_each(tab, ["d", "s"])
  expect tab.count(css(".track")) == 4 and tab.count(css(".handle")) == 5
  expect tab.is_disabled("Undo")
}

// Each selection comes with the numbers of tracks and points that deleting it leaves. The first is
// a gap, which selects nothing.
test "Undo and Redo aside, only Delete removes a point or a track, whatever is selected" {
  set_time_limit(2m)
  tab = open_tab("/")
  (target, left_by_delete) = each(
    (strip("Effects"), (4, 5)),
    ("Morning theme", (4, 5)),
    (swell, (4, 4)),
    (role(:button, "Effects"), (3, 5)),
    (role(:button, "Music"), (3, 0)),
  )
  for command in Action.all {
    if command is :undo | :redo { continue }
    if command == :split { seek(tab, 5.0) }
    tab.click(target)
    tab.press(command.keys)
    left = stored_project(tab)
    expect (left.tracks.size, left.points.size)
      == if command == :delete { left_by_delete } else { (4, 5) }
    if tab.is_enabled("Undo") { tab.click("Undo") }
  }
}
