// The panels that say what a track gives way to, and how quickly.
import test_tabs { css, open_tab, role }
import ../testing/readings { drawn_volume, exported_points, exported_rows, music_at }
import ../testing/steps { give_extra_dip, import_subtitles, start_blank_project }
import ../testing/subtitle_files { srt }

with test_tabs

test "a pause is bridged only while it's shorter than the hold" {
  tab = open_tab("/")
  expect tab.is_visible("3 pauses bridged") and tab.value("Hold") == "1200"
  tab.type("Hold", "850")
  expect tab.is_visible("2 pauses bridged") and drawn_volume(tab, 5.0, 7.0) == ""
  tab.type("Hold", "800")
  expect tab.is_visible("1 pause bridged")
  expect drawn_volume(tab, 5.0, 7.0) == "6.0:-14 6.5:-5 6.8:-14"
}

test "the longest hold keeps the music level under a swell, whose points are still exported" {
  tab = open_tab("/")
  tab.type("Hold", "5000")
  expect tab.is_visible("6 pauses bridged")
  expect exported_points(tab).contains(
    [
      "2.000:-14.000 10.500:-14.000 11.800:-14.000 13.200:-14.000 23.900:-14.000",
      "24.186:-9.000 29.000:-9.000",
    ].join(" ")
  )
  expect music_at(tab, [31_000]) == [-5000]
  expect exported_rows(tab).filter(cells => cells[6] == "by_hand").map(cells => cells[2]).join(" ")
    == "10.500 11.800 13.200 37.200 39.000"
}

test "in brisk speech, an extra dip ends early in the next line" {
  tab = open_tab("/")
  start_blank_project(tab)
  cues = List.filled_by(100, i => ("Line {i}", 1000 + i * 1080, 2000 + i * 1080))
  import_subtitles(tab, "Voice", srt(cues))
  give_extra_dip(tab, "Line 0", "10")
  expect exported_points(tab)
    == "0.000:0.000 0.600:0.000 1.000:-22.000 2.080:-22.000 2.444:-12.000 108.920:-12.000 109.720:0.000"
  tab.click(role(:button, "Music"))
  expect tab.is_visible("99 pauses bridged") and tab.count(css(".bridged")) == 99
}

test "each fade has its own slider" {
  tab = open_tab("/")
  tab.type("Fade down", "1000")
  tab.type("Fade up", "200")
  expect drawn_volume(tab, 0.1, 10.0) == "1.0:0 2.0:-14 9.5:-14 9.7:0"
  expect tab.texts(css(".setting .reading"))
    == ["−14.0 dB", "−9.0 dB", "−5.0 dB", "1.00 s", "1.20 s", "0.20 s"]
}

test "while both people speak, the music takes the deeper dip" {
  tab = open_tab("/")
  expect drawn_volume(tab, 20.0, 24.0) == "20.4:-9 20.5:-14 23.9:-14"
  tab.type("Dip under Skipper", "20000")
  expect drawn_volume(tab, 16.65, 27.0) == "16.7:-20 22.0:-20 22.2:-14 23.8:-14 23.9:-20 26.9:-20"
}

test "a track gives way only to those that are ticked" {
  tab = open_tab("/")
  tab.click("Give way to Effects")
  expect drawn_volume(tab, 28.0, 32.0) == "" and tab.count(css(".plot")) == 1
  tab.type("Track that gives way", "Skipper")
  tab.click("Give way to Narrator")
  expect tab.is_visible(role(:img, "The volume of Skipper"))
    and tab.value("Dip under Narrator") == "12000"
}

test "a slide is one step for Undo" {
  tab = open_tab("/")
  tab.hover("Hold")
  tab.pointer_down()
  tab.point_at("Hold", 1.0, 5.0)
  expect tab.is_visible("0 pauses bridged")
  tab.pointer_up()
  tab.click("Undo")
  expect tab.value("Hold") == "1200" and tab.is_disabled("Undo")
}

test "a slider keeps its arrow keys while a clip is selected" {
  tab = open_tab("/")
  tab.click("Foghorn")
  tab.press_in("Hold", "right")
  expect tab.value("Hold") == "1250" and drawn_volume(tab, 28.0, 30.0) == "28.6:0 29.0:-5"
}
