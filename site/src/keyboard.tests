import test_tabs { BrowserTab, css, open_tab, role }
import ./state/commands { Action }
import ./testing/readings { stored_project }
import ./testing/steps { point_at_time, press_each, seek, strip, swell }

with test_tabs

test "a point can be placed with the keyboard alone" {
  tab = open_tab("/")
  tab.focus(role(:button, "Skipper"))
  press_each(tab, ["enter", "shift+right", "e", "tab", "tab", "enter"])
  expect tab.count(css("[aria-label='Skipper track'] [aria-label='0.0 dB at 0:01.00']")) == 1
}

test "the keyboard reaches the same fields as a click, for each track, clip and point" {
  tab = open_tab("/")
  panel = "[aria-label='Selection']"
  names = tab.texts(css(".track-button, .clip b")) + ["0.0 dB at 0:10.50", swell]
  expect names.size == 16
  for name in names {
    tab.focus(role(:button, name))
    press_each(tab, ["enter", "e"])
    expect tab.count(css("{panel} input:focus")) == 1
    reached = tab.screen()
    tab.click(role(:button, name))
    expect tab.screen() == reached
  }

  expect tab.is_disabled("Undo")
}

test "Backspace in a menu doesn't delete the point that's selected" {
  tab = open_tab("/")
  tab.click(swell)
  tab.click("Project")
  press_each(tab, ["l", "backspace", "escape"])
  expect tab.count(css(".handle")) == 5
}

// Space is left out, since it picks an item or presses a button.
test "no shortcut reaches the timeline from a menu or a dialog" {
  tab = open_tab("/")
  tab.click("Foghorn")
  before = tab.screen()
  shortcuts = Action.all.filter(each => each != :play).map(each => each.keys.replace("mod", "ctrl"))
  for opener in ["Project", "Add track", "Help"] {
    tab.click(opener)
    for key in shortcuts + ["backspace"] {
      tab.press(key)
      expect tab.stored(:local, "project") is none
    }

    tab.press("escape")
    tab.click("Foghorn")
    expect tab.screen() == before
  }
}

test "only the arrows and Delete change a point that's selected" {
  tab = open_tab("/")
  var changing = List<Str>()
  for command in Action.all {
    if command is :undo | :redo { continue }
    tab.click(swell)
    tab.press(command.keys)
    if tab.is_enabled("Undo") {
      changing.push(command.keys)
      tab.click("Undo")
    }
  }

  expect changing == ["left", "right", "shift+left", "shift+right", "up", "down", "delete"]
}

test "the arrows move the playhead once the selection has been deleted or undone" {
  tab = open_tab("/")
  (target, key) =
    each(("Foghorn", "delete"), (swell, "delete"), ("Add a clip to Effects", "ctrl+z"))
  tab.click(target)
  press_each(tab, [key, "shift+right"])
  expect tab.texts(role(:timer)) == ["0:01.00"]
}

type Loss = clip_deleted | point_deleted | track_deleted | undone | redone | other_tab

fn lose_selection(tab: BrowserTab, loss: Loss) {
  match loss {
    :clip_deleted => for button in ["Foghorn", "Delete clip"] { tab.click(button) }
    :point_deleted => for button in [swell, "Delete point"] { tab.click(button) }
    :track_deleted => for button in [role(:button, "Effects"), "Delete track"] { tab.click(button) }
    :undone => for button in ["Add a clip to Effects", "Undo"] { tab.click(button) }
    :redone => for button in ["Foghorn", "Delete clip", "Undo", "Foghorn", "Redo"] {
      tab.click(button)
    }
    :other_tab => {
      tab.click("Foghorn")
      open_tab("/").press_in("Foghorn", "delete")
    }
  }
}

// What the page shows after each key.
fn screens_after_keys(tab: BrowserTab) -> List<Text> {
  keys = ["shift+right", "right", "up", "down", "s", "d", "delete", "e", "left", "shift+left"]
  keys.map(key => {
    tab.press(key)
    tab.screen()
  })
}

test "however the selection has gone, the keys act as they do with nothing selected" {
  set_time_limit(2m)
  tab = open_tab("/")
  lose_selection(tab, Loss.all[each(0..Loss.all.size)])
  expect tab.is_visible("Try it")
  screens = screens_after_keys(tab)
  point_at_time(tab, strip("Narrator"), 12.0)
  tab.pointer_down()
  tab.pointer_up()
  expect screens == screens_after_keys(tab) and screens[1].contains("0:01.10")
}

test "Undo brings back a deleted clip as the selection" {
  tab = open_tab("/")
  tab.click("Foghorn")
  press_each(tab, ["delete", "ctrl+z", "right"])
  expect tab.value("Start (s)") == "29.1"
}

test "D and S do nothing to a track" {
  tab = open_tab("/")
  tab.click(role(:button, "Music"))
  press_each(tab, ["d", "s"])
  expect tab.count(css(".track")) == 4 and tab.count(css(".handle")) == 5
  expect tab.is_disabled("Undo")
}

// Each selection comes with the numbers of tracks and points that deleting it leaves. The first is
// a gap, which selects nothing.
test "Undo and Redo aside, only Delete removes a point or a track, whatever is selected" {
  set_time_limit(2m)
  tab = open_tab("/")
  (target, left_by_delete) = each(
    (strip("Effects"), (4, 5)),
    ("Morning theme", (4, 5)),
    (swell, (4, 4)),
    (role(:button, "Effects"), (3, 5)),
    (role(:button, "Music"), (3, 0)),
  )
  for command in Action.all {
    if command is :undo | :redo { continue }
    if command == :split { seek(tab, 5.0) }
    tab.click(target)
    tab.press(command.keys)
    left = stored_project(tab)
    expect (left.tracks.size, left.points.size)
      == if command == :delete { left_by_delete } else { (4, 5) }
    if tab.is_enabled("Undo") { tab.click("Undo") }
  }
}
