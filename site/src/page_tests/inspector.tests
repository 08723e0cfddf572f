// The Selection panel's fields.
import test_tabs { open_tab, role }
import ../testing/readings { drawn_volume, shown_volume }
import ../testing/steps { Pointer, drag_by, extra_dip_field, give_extra_dip, swell }

with test_tabs

test "a clip's times, loudness and name can be typed" {
  tab = open_tab("/")
  tab.click("Foghorn")
  expect [tab.value("Start (s)"), tab.value("Length (s)"), tab.value("Loudness (dB)")]
    == ["29", "2", "-12"]
  tab.type("Start (s)", "0")
  tab.type("Length (s)", "0.5")
  tab.type("Loudness (dB)", "-7.5")
  tab.type("Name", " Gull ")
  tab.press("enter")
  expect drawn_volume(tab, 0.0, 1.5) == "0.0:-5 0.5:-5 1.3:0"
  expect tab.texts(role(:group, "Level of Effects")) == ["−7.5 dB"]
  expect tab.is_visible(role(:button, "Gull"))
}

test "an entry that can't be used is turned down, and changes nothing" {
  tab = open_tab("/")
  tab.click("Foghorn")
  tab.type("Loudness (dB)", "12")
  tab.type("Name", " ")
  tab.press("enter")
  expect tab.is_visible("Loudness has to be from -60 to 0 dB.")
  expect tab.is_visible("A name can't be blank.")
  tab.type("Start (s)", "soon")
  tab.type("Length (s)", "0")
  tab.press("enter")
  expect tab.value("Loudness (dB)") == "-12" and tab.value("Start (s)") == "29"
  expect tab.is_disabled("Undo")
}

test "an extra dip has to be from 0 to 40, and a duplicate has it but a new clip doesn't" {
  tab = open_tab("/")
  tab.click("Foghorn")
  expect tab.value(extra_dip_field) == "0"
  give_extra_dip(tab, "Foghorn", "4")
  expect shown_volume(tab, 30.0) == "−9.0 dB"
  tab.type(extra_dip_field, each("41", "-3", "−3"))
  tab.press("enter")
  expect tab.is_visible("Extra dip has to be from 0 to 40 dB.")
    and tab.value(extra_dip_field) == "4"
  tab.click("Duplicate")
  expect tab.value("Start (s)") == "31" and tab.value(extra_dip_field) == "4"
  for button in [role(:button, "Effects"), "Add a clip at the playhead"] { tab.click(button) }
  expect tab.value("Name") == "Clip 1" and tab.value(extra_dip_field) == "0"
}

test "an entry that's left for another clip goes to the clip that it was typed for" {
  tab = open_tab("/")
  tab.click("Foghorn")
  tab.type("Loudness (dB)", "-3")
  tab.click("Rain or shine")
  expect tab.value("Loudness (dB)") == "-18"
  tab.click("Foghorn")
  tab.press("down")
  expect tab.value("Loudness (dB)") == "-3.5"
}

test "a point that climbs during a bridged pause is kept, but doesn't lift the music there" {
  tab = open_tab("/")
  tab.click("0.0 dB at 0:10.50")
  tab.type("Time (s)", "6.1")
  tab.click(swell)
  expect tab.is_visible("The final volume here is +4.0 dB.")
  tab.type("Time (s)", "6.5")
  tab.type("Change (dB)", "6")
  tab.press("enter")
  expect tab.is_visible("+6.0 dB at 0:06.50")
  expect tab.is_visible("The final volume here is −14.0 dB.")
  tab.click("Delete point")
  expect tab.is_visible("Try it")
}

test "a tap on another clip doesn't lose an entry" {
  tab = open_tab("/")
  tab.tap("Foghorn")
  tab.type("Name", "Bell")
  tab.tap("Rain or shine")
  expect tab.value("Name") == "Rain or shine" and tab.is_visible(role(:button, "Bell"))
}

test "dragging another clip with a finger doesn't lose an entry" {
  tab = open_tab("/")
  tab.tap("Foghorn")
  tab.type("Name", "Bell")
  drag_by(tab, :finger, "The harbor wakes", -40.0)
  expect tab.is_visible(role(:button, "Bell"))
}

test "no drag loses an entry, and no entry loses a drag" {
  tab = open_tab("/")
  for pointer in Pointer.all {
    for (target, field, dragged_to) in [
      ("Foghorn", "Start (s)", "30"),
      ("Ines?", "Start (s)", "15"),
      (swell, "Time (s)", "12.8"),
    ] {
      tab.click("Foghorn")
      tab.type("Loudness (dB)", "-3")
      drag_by(tab, pointer, target, 26.0)
      expect tab.value(field) == dragged_to
      tab.click("Foghorn")
      expect tab.value("Loudness (dB)") == "-3"
      for _ in 0..2 { tab.click("Undo") }
    }
  }
}
