// The speech check's warnings and offers.
import test_tabs { BrowserTab, css, open_tab, role }
import ../rules/templates
import ../testing/readings { drawn_volume, shown_volume, stored_project, warnings }
import ../testing/steps { extra_dip_field, extra_dip_mark, give_extra_dip, point_at_level, seek }

with test_tabs

test "a quiet line is pointed out, and one click makes room for it" {
  tab = open_tab("/")
  expect warnings(tab) == ["“Rain or shine” is 7.0 dB above Music. Deepen the dip to −12.0 dB"]
  expect tab.texts(css(".clip.masked b")) == ["Rain or shine"]
  tab.click("Deepen the dip to −12.0 dB")
  expect tab.value("Dip under Skipper") == "12000"
  expect tab.is_visible("No music is in the way of speech.")
}

test "a swell that's drawn in the middle of a line counts against it" {
  tab = open_tab("/")
  point_at_level(tab, 35.0, 6.0)
  tab.double_click(css(".plot"))
  expect warnings(tab).has("“Home by noon” is 7.0 dB above Music. Deepen the dip to −17.0 dB")
}

test "no dip is offered for speech that's too quiet for one" {
  tab = open_tab("/")
  tab.click("“Rain or shine”")
  tab.type("Loudness (dB)", "-50")
  tab.press("enter")
  expect warnings(tab)
    == ["“Rain or shine” is 25.0 dB below Music. No dip is deep enough, so make the speech louder."]
}

test "a line that's just short of 10 dB doesn't read as 10 dB" {
  tab = open_tab("/")
  tab.click("“Rain or shine”")
  tab.type("Loudness (dB)", "-15.03")
  tab.press("enter")
  expect warnings(tab) == ["“Rain or shine” is 9.9 dB above Music. Deepen the dip to −10.0 dB"]
}

// The times and the loudness of each of Skipper's clips that's called "Rain or shine".
fn quiet_lines(tab: BrowserTab) -> List<(Int, Int, Int)> {
  stored_project(tab).clips
    .values()
    .filter(clip => clip.track == 2 and clip.name == "Rain or shine")
    .map(clip => (Int(clip.span.start), Int(clip.span.end), Int(clip.loudness)))
}

test "both parts of a split line are judged by the loudness that was typed" {
  tab = open_tab("/")
  seek(tab, 25.0)
  tab.press_in("Rain or shine", "s")
  expect quiet_lines(tab) == [(23_900, 25_000, -18_000), (25_000, 26_900, -18_000)]
  warning = "“Rain or shine” is 7.0 dB above Music. Deepen the dip to −12.0 dB"
  expect warnings(tab) == [warning, warning]
}

test "a duplicate is judged by its original's loudness, against the music that it's under" {
  tab = open_tab("/")
  tab.press_in("Rain or shine", "d")
  expect quiet_lines(tab) == [(23_900, 26_900, -18_000), (26_900, 29_900, -18_000)]
  expect warnings(tab) == [
    "“Rain or shine” is 6.0 dB above Music. Deepen the dip to −13.0 dB",
    "“Rain or shine” is 7.0 dB above Music. Deepen the dip to −12.0 dB",
  ]
  tab.click(css("[aria-label='Speech check'] li:first-of-type .link"))
  expect tab.value("Start (s)") == "26.9"
}

test "with more than one music track, the panel says that it takes them one at a time" {
  tab = open_tab("/")
  (panel, note) = (css("[aria-label='Speech check']"), "one music track at a time")
  expect not tab.has_text(panel, note)
  for button in ["Add track", role(:menuitem, "Music")] { tab.click(button) }
  expect tab.has_text(panel, note)
  tab.click("Deepen the dip to −12.0 dB")
  expect tab.is_visible("No music is in the way of speech.") and tab.has_text(panel, note)
  tab.click("Delete track")
  expect not tab.has_text(panel, note)
}

test "an extra dip clears one line's warning, leaves the rest alone, and is one step for Undo" {
  tab = open_tab("/")
  give_extra_dip(tab, "Rain or shine", "3")
  expect shown_volume(tab, 18.5) == "−9.0 dB" and shown_volume(tab, 25.5) == "−12.0 dB"
  expect tab.texts(role(:group, "Level of Music")) == ["−28.0 dB"]
  expect drawn_volume(tab, 23.5, 28.0) == "23.9:-14 24.0:-12 26.9:-12 27.7:0"
  expect tab.value("Dip under Skipper") == "9000" and warnings(tab).is_empty()
  expect tab.texts(css(".clip:has(.extra-dip) b")) == ["Rain or shine"]
    and tab.is_visible(extra_dip_mark)
  expect tab.attribute(role(:button, "Rain or shine"), "aria-description") == "Has an extra dip"
  tab.click("Undo")
  expect stored_project(tab) == templates.example() and tab.is_disabled("Undo")
  expect warnings(tab).size == 1
    and tab.value(extra_dip_field) == "0"
    and tab.count(extra_dip_mark) == 0
}

test "the speech check's offer takes no account of an extra dip" {
  tab = open_tab("/")
  give_extra_dip(tab, "Rain or shine", "1")
  expect shown_volume(tab, 25.5) == "−10.0 dB"
  expect warnings(tab) == ["“Rain or shine” is 8.0 dB above Music. Deepen the dip to −12.0 dB"]
  tab.click("Deepen the dip to −12.0 dB")
  expect shown_volume(tab, 25.5) == "−13.0 dB" and shown_volume(tab, 18.5) == "−12.0 dB"
  expect warnings(tab).is_empty()
}
