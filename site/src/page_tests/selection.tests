// What's selected changes only when something is chosen or made.
import json
import test_tabs { BrowserTab, css, open_tab, role }
import ../rules/templates
import ../testing/readings { stored_project }
import ../testing/steps {
  drag_by, point_at_time, press_each, seek, start_blank_project, start_drag, strip, swell,
}

with test_tabs

test "a clip that's dropped under another stays selected" {
  tab = open_tab("/")
  start_drag(tab, 4.0, 8.0)
  tab.pointer_up()
  expect tab.texts(css(".clip.selected b")) == ["The harbor wakes"]
}

test "a drag selects its clip wherever it ends, and only a click in a gap unselects it" {
  tab = open_tab("/")
  for from in [2.1, 4.0, 5.9] {
    for to in [0.5, 3.0, 8.0, 12.0] {
      start_drag(tab, from, to)
      tab.pointer_up()
      expect tab.texts(css(".clip.selected b")) == ["The harbor wakes"]
      tab.press("ctrl+z")
    }
  }

  point_at_time(tab, strip("Narrator"), 12.0)
  tab.pointer_down()
  tab.pointer_up()
  expect tab.count(css(".clip.selected")) == 0
}

// A browser tells whatever has the focus that it has lost it, and then that it has it again.
fn leave_and_return(tab: BrowserTab) {
  has_focus = tab.count(css(":focus")) > 0
  if has_focus { tab.fire_event(css(":focus"), "blur") }
  tab.hide()
  tab.show()
  if has_focus { tab.fire_event(css(":focus"), "focus") }
}

test "after a visit to another tab, Delete removes the clip that was just made" {
  (key, left) = each(("s", (29_000, 30_000)), ("d", (29_000, 31_000)))
  tab = open_tab("/")
  seek(tab, 30.0)
  tab.click("Foghorn")
  tab.press(key)
  leave_and_return(tab)
  tab.press("delete")
  expect stored_project(tab).clips_on(3).map(clip => (Int(clip.span.start), Int(clip.span.end)))
    == [left]
}

test "Tab selects each clip and point that it reaches, even the one that had the focus" {
  tab = open_tab("/")
  tab.click("The harbor wakes")
  tab.press("d")
  leave_and_return(tab)
  press_each(tab, ["shift+tab", "tab"])
  expect tab.value("Start (s)") == "2"
  tab.click("0.0 dB at 0:10.50")
  leave_and_return(tab)
  tab.press("tab")
  expect tab.value("Time (s)") == "11.8"
}

type Move = split | duplicate | drag_clip | drag_point | pass_the_original

// Each of these may leave the focus on something that isn't selected. A finger doesn't move it.
fn make_move(tab: BrowserTab, move: Move) {
  match move {
    :split => tab.press("s")
    :duplicate => tab.press("d")
    :drag_clip => drag_by(tab, :finger, "Ines?", 20.0)
    :drag_point => drag_by(tab, :finger, "0.0 dB at 0:37.20", -20.0)
    :pass_the_original => press_each(tab, ["d", "shift+left", "shift+left", "shift+left"])
  }
}

// A dropped file opens a dialog without a click, so the focus goes back to the timeline after it.
fn drop_a_project_and_cancel(tab: BrowserTab) {
  tab.add_file("film.json", "application/json", json.encode(templates.blank()).bytes)
  tab.drop_files(css(".timeline"), ["film.json"])
  tab.click("Cancel")
}

test "wherever the focus was left, its coming back changes nothing" {
  set_time_limit(2m)
  tab = open_tab("/")
  seek(tab, 30.0)
  first = each("Foghorn", swell)
  for move in Move.all {
    tab.click(first)
    tab.press("up")
    make_move(tab, move)
    before = tab.screen()
    for _ in 0..2 {
      leave_and_return(tab)
      expect tab.screen() == before
      drop_a_project_and_cancel(tab)
      expect tab.screen() == before
    }

    while tab.is_enabled("Undo") { tab.click("Undo") }
  }
}

test "the arrows move the playhead once the selection has been deleted or undone" {
  tab = open_tab("/")
  (target, key) =
    each(("Foghorn", "delete"), (swell, "delete"), ("Add a clip to Effects", "ctrl+z"))
  tab.click(target)
  press_each(tab, [key, "shift+right"])
  expect tab.texts(role(:timer)) == ["0:01.00"]
}

type Loss = clip_deleted | point_deleted | track_deleted | undone | redone | other_tab

fn lose_selection(tab: BrowserTab, loss: Loss) {
  match loss {
    :clip_deleted => for button in ["Foghorn", "Delete clip"] { tab.click(button) }
    :point_deleted => for button in [swell, "Delete point"] { tab.click(button) }
    :track_deleted => for button in [role(:button, "Effects"), "Delete track"] { tab.click(button) }
    :undone => for button in ["Add a clip to Effects", "Undo"] { tab.click(button) }
    :redone => for button in ["Foghorn", "Delete clip", "Undo", "Foghorn", "Redo"] {
      tab.click(button)
    }
    :other_tab => {
      tab.click("Foghorn")
      open_tab("/").press_in("Foghorn", "delete")
    }
  }
}

// What the page shows after each key.
fn screens_after_keys(tab: BrowserTab) -> List<Text> {
  keys = ["shift+right", "right", "up", "down", "s", "d", "delete", "e", "left", "shift+left"]
  keys.map(key => {
    tab.press(key)
    tab.screen()
  })
}

test "however the selection has gone, the keys act as they do with nothing selected" {
  set_time_limit(2m)
  tab = open_tab("/")
  lose_selection(tab, Loss.all[each(0..Loss.all.size)])
  expect tab.is_visible("Try it")
  screens = screens_after_keys(tab)
  point_at_time(tab, strip("Narrator"), 12.0)
  tab.pointer_down()
  tab.pointer_up()
  expect screens == screens_after_keys(tab) and screens[1].contains("0:01.10")
}

test "Undo brings back a deleted clip as the selection" {
  tab = open_tab("/")
  tab.click("Foghorn")
  press_each(tab, ["delete", "ctrl+z", "right"])
  expect tab.value("Start (s)") == "29.1"
}

// Each project numbers its tracks, clips and points from 1.
test "Undo and Redo of a change of project never select what has the same number in the other" {
  tab = open_tab("/")
  start_blank_project(tab)
  for (names, away, back) in [
    (["Voice", "Music"], "Undo", "Redo"),
    (["Narrator", "Skipper"], "Redo", "Undo"),
  ] {
    for name in names {
      tab.click(role(:button, name))
      tab.click(away)
      expect tab.is_visible("Try it") and tab.count(css(".selected")) == 0
      tab.click(back)
      expect tab.value("Name") == name
    }

    tab.click(away)
  }
}
