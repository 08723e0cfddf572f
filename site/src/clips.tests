import test_tabs { BrowserTab, css, open_tab }
import ./testing/readings { drawn_volume }
import ./testing/steps { point_at_time, strip }

with test_tabs

const first_dip = "1.6:0 2.0:-14 9.5:-14"

fn start_drag(tab: BrowserTab, from: F64, to: F64) {
  point_at_time(tab, strip("Narrator"), from)
  tab.pointer_down()
  point_at_time(tab, strip("Narrator"), to)
}

test "the dips follow a clip as it's dragged, and the whole drag is one step for Undo" {
  tab = open_tab("/")
  start_drag(tab, 4.0, 3.7)
  expect drawn_volume(tab, 0.1, 10.0) == "1.3:0 1.7:-14 9.5:-14"
  point_at_time(tab, strip("Narrator"), 3.0)
  tab.pointer_up()
  with_long_pause = "0.6:0 1.0:-14 5.0:-14 5.8:0 6.4:0 6.8:-14 9.5:-14"
  expect drawn_volume(tab, 0.1, 10.0) == with_long_pause
  tab.click("Undo")
  expect drawn_volume(tab, 0.1, 10.0) == first_dip and tab.is_disabled("Undo")
  tab.press("ctrl+shift+z")
  tab.reload()
  expect drawn_volume(tab, 0.1, 10.0) == with_long_pause
}

test "Escape cancels a drag, and other keys wait until it's over" {
  tab = open_tab("/")
  start_drag(tab, 4.0, 3.0)
  expect drawn_volume(tab, 0.1, 1.5) == "0.6:0 1.0:-14"
  tab.press("delete")
  tab.press("escape")
  tab.pointer_up()
  expect drawn_volume(tab, 0.1, 10.0) == first_dip and tab.is_disabled("Undo")
}

test "a touch that's interrupted leaves the clip where it was" {
  tab = open_tab("/")
  tab.finger_down(strip("Narrator"), 110.0, 30.0)
  tab.finger_move(strip("Narrator"), 70.0, 30.0)
  expect drawn_volume(tab, 0.1, 10.0) != first_dip
  tab.cancel_touch()
  expect drawn_volume(tab, 0.1, 10.0) == first_dip
}

test "dragging an edge trims the clip" {
  tab = open_tab("/")
  start_drag(tab, 2.1, 3.1)
  tab.pointer_up()
  start_drag(tab, 9.4, 8.4)
  tab.pointer_up()
  expect drawn_volume(tab, 0.1, 10.0) == "2.6:0 3.0:-14 8.5:-14 9.3:0"
}

test "with Shift, the later speech moves too" {
  tab = open_tab("/")
  tab.key_down("shift")
  start_drag(tab, 4.0, 3.0)
  tab.pointer_up()
  expect drawn_volume(tab, 0.1, 10.0) == "0.6:0 1.0:-14 8.5:-14 9.3:0"
}

test "the keys move and delete the clip that has the focus" {
  tab = open_tab("/")
  tab.press_in("Foghorn", "right")
  expect drawn_volume(tab, 28.0, 32.0) == "28.7:0 29.1:-5 31.1:-5 31.9:0"
  tab.press("backspace")
  expect drawn_volume(tab, 28.0, 32.0) == ""
}

test "two tabs share the project, and neither can undo the other's work" {
  (one, other) = (open_tab("/"), open_tab("/"))
  one.press_in("Foghorn", "right")
  other.press_in("Foghorn", "right")
  expect drawn_volume(one, 28.0, 30.0) == "28.8:0 29.2:-5"
  expect one.is_disabled("Undo") and other.is_enabled("Undo")
}

test "a clip that's dropped under another stays selected" {
  tab = open_tab("/")
  start_drag(tab, 4.0, 8.0)
  tab.pointer_up()
  expect tab.texts(css(".clip.selected b")) == ["The harbor wakes"]
}

test "a drag selects its clip wherever it ends, and only a click in a gap unselects it" {
  tab = open_tab("/")
  for from in [2.1, 4.0, 5.9] {
    for to in [0.5, 3.0, 8.0, 12.0] {
      start_drag(tab, from, to)
      tab.pointer_up()
      expect tab.texts(css(".clip.selected b")) == ["The harbor wakes"]
      tab.press("ctrl+z")
    }
  }

  point_at_time(tab, strip("Narrator"), 12.0)
  tab.pointer_down()
  tab.pointer_up()
  expect tab.count(css(".clip.selected")) == 0
}
