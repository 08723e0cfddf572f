// Where the focus has to be for a key to change the selection.
import test_tabs { css, open_tab, role }
import ./helpers { press_each }

with test_tabs

const swell = "+4.0 dB at 0:11.80"

test "Backspace and Delete on a checkbox don't delete the track that's selected" {
  tab = open_tab("/")
  tab.click(role(:button, "Music"))
  tab.click("Give way to Effects")
  press_each(tab, ["backspace", "delete"])
  expect tab.count(css(".track")) == 4 and tab.count(css(".handle")) == 5
  tab.click("Undo")
  expect tab.is_checked("Give way to Effects") and tab.is_disabled("Undo")
}

test "keys on a slider or on Export leave a point alone, until it's clicked again" {
  tab = open_tab("/")
  tab.click(swell)
  tab.focus("Hold")
  press_each(tab, ["backspace", "down"])
  tab.focus("Export")
  press_each(tab, ["right", "down"])
  expect tab.is_visible(swell) and tab.value("Hold") == "1150"
  tab.click(swell)
  tab.press("down")
  expect tab.name_of(css(".handle.selected")) == "+3.5 dB at 0:11.80"
}

test "the keys still change a clip from Play, and from its name in the speech check" {
  tab = open_tab("/")
  for target in ["Foghorn", "Play", "Pause"] { tab.click(target) }
  tab.press("right")
  expect tab.value("Start (s)") == "29.1"
  tab.click("“Rain or shine”")
  tab.press("up")
  expect tab.value("Loudness (dB)") == "-17.5"
}
