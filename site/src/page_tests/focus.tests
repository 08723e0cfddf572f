// Where the focus has to be for a key to change the selection.
import test_tabs { BrowserTab, becomes_true, css, open_tab, role }
import ../rules/templates
import ../testing/readings { stored_project }
import ../testing/steps { Pointer, drag_by, press_each, seek, swell }

with test_tabs

test "Backspace and Delete on a checkbox don't delete the track that's selected" {
  tab = open_tab("/")
  tab.click(role(:button, "Music"))
  tab.click("Give way to Effects")
  press_each(tab, ["backspace", "delete"])
  expect tab.count(css(".track")) == 4 and tab.count(css(".handle")) == 5
  tab.click("Undo")
  expect tab.is_checked("Give way to Effects") and tab.is_disabled("Undo")
}

test "keys on a slider or on Export leave a point alone, until it's clicked again" {
  tab = open_tab("/")
  tab.click(swell)
  tab.focus("Hold")
  press_each(tab, ["backspace", "down"])
  tab.focus("Export")
  press_each(tab, ["right", "down"])
  expect tab.is_visible(swell) and tab.value("Hold") == "1150"
  tab.click(swell)
  tab.press("down")
  expect tab.name_of(css(".handle.selected")) == "+3.5 dB at 0:11.80"
}

test "the keys still change a clip from Play, and from its name in the speech check" {
  tab = open_tab("/")
  for target in ["Foghorn", "Play", "Pause"] { tab.click(target) }
  tab.press("right")
  expect tab.value("Start (s)") == "29.1"
  tab.click("“Rain or shine”")
  tab.press("up")
  expect tab.value("Loudness (dB)") == "-17.5"
}

const selection_keys: List<Text> = [
  "s", "d", "left", "right", "shift+left", "shift+right", "up", "down", "backspace", "delete",
]

fn has_example_arrangement(tab: BrowserTab) -> Bool {
  (now, example) = (stored_project(tab), templates.example())
  now.clips == example.clips
    and now.points == example.points
    and now.tracks.keys() == example.tracks.keys()
}

// It goes by Tab, so a control that's added later is tried too.
fn press_keys_at_each_stop(tab: BrowserTab, first: Str, last: Str) -> List<Text> {
  var names = List<Text>()
  tab.focus(first)
  loop {
    names.push(tab.name_of(css(":focus")))
    for key in selection_keys {
      tab.press(key)
      if tab.is_visible(role(:menu)) { tab.press("escape") }
    }

    expect has_example_arrangement(tab)
    if tab.is_focused(last) { return names }
    tab.press("tab")
  }
}

test "no key on any other control changes a clip or a point, or deletes a track" {
  set_time_limit(2m)
  tab = open_tab("/")
  seek(tab, 30.0)
  tab.click(role(:button, each("Foghorn", swell, "Music")))
  expect press_keys_at_each_stop(tab, "Help", "Export") == ["Help", "Open", "Project", "Export"]
  expect press_keys_at_each_stop(tab, "Give way to Narrator", "Fade up").size == 9
  for alone in [
    "Track that gives way",
    css("[aria-label='Speech check'] li:first-of-type > button"),
  ] {
    expect press_keys_at_each_stop(tab, alone, alone).size == 1
  }
}

test "the focus stays in the dip settings when its slider goes, or after a click beside one" {
  set_time_limit(2m)
  tab = open_tab("/")
  tab.click(role(:button, "Music"))
  for _ in 0..2 { tab.click("Give way to Effects") }
  tab.press_in("Dip under Effects", "ctrl+z")
  press_each(tab, selection_keys)
  expect has_example_arrangement(tab)
  for panel in ["Giving way", "Timing"] {
    tab.click(swell)
    tab.click(css("[aria-label='{panel}'] > p"))
    press_each(tab, selection_keys)
    expect has_example_arrangement(tab)
  }
}

test "each key does the same in all the places where it works" {
  set_time_limit(2m)
  tab = open_tab("/")
  seek(tab, 30.0)

  // This leaves a step to undo and one to redo, so that both buttons can take the focus.
  tab.focus("Ines?")
  press_each(tab, ["up", "up", "ctrl+z"])
  before = stored_project(tab)
  key = each("s", "d", "shift+left", "up", "backspace")
  tab.press_in("Foghorn", key)
  expected = stored_project(tab)
  expect expected != before
  for place in [
    "Zoom in", "Duplicate", "Play", "Back to the start", "Undo", "Redo", "“Rain or shine”",
  ] {
    tab.press("ctrl+z")
    tab.click("Foghorn")
    tab.press_in(place, key)
    expect stored_project(tab) == expected
  }

  for no_control in ["h1", "[aria-label='Selection'] > p", "[aria-label='Speech check'] h2"] {
    tab.press("ctrl+z")
    tab.click("Foghorn")
    tab.click(css(no_control))
    tab.press(key)
    expect stored_project(tab) == expected
  }
}

test "a click or a drag in the timeline makes the keys work again" {
  set_time_limit(2m)
  tab = open_tab("/")
  pointer = each(Pointer.mouse, :finger)
  tab.click("Foghorn")
  for control in ["Export", "Hold", "Track that gives way", "Name"] {
    for (target, pixels) in [("Foghorn", 20.0), (css("#ruler"), 20.0), (css(".plot"), 0.0)] {
      tab.focus(control)
      drag_by(tab, pointer, target, pixels)
      tab.press("up")
      expect tab.value("Loudness (dB)") == "-11.5"
      tab.press("down")
    }
  }
}

test "on another control, Down scrolls the page and the other keys still work" {
  tab = open_tab("/")
  tab.resize(390, 500)
  tab.click(swell)
  tab.focus("Export")
  top = tab.bounding_box("Export").y
  tab.press("down")
  expect becomes_true(2s, () => tab.bounding_box("Export").y < top)
  tab.press("e")
  expect tab.is_focused("Time (s)")
  tab.click(role(:button, "Music"))
  tab.press_in("Give way to Effects", "shift+right")
  expect tab.texts(role(:timer)) == ["0:01.00"] and tab.is_disabled("Undo")
}
