// The Export dialog, and the files that it writes.
import json
import test_tabs { css, open_tab, role }
import ../testing/readings { exported, exported_points, exported_rows }
import ../testing/steps { add_point, give_extra_dip, import_subtitles, start_blank_project }
import ../testing/subtitle_files { srt }

with test_tabs

// The CSV writer quotes a whole row if one of its cells starts with a sign.
test "the table, the CSV and the JSON all have the combined points" {
  tab = open_tab("/")
  text = exported(tab)
  lines = text.lines()
  expect tab.is_visible("Export 28 volume points") and lines.size == 29
  expect lines[0] == "track_number,track,seconds,frame,decibels,gain,placed"
  expect lines[3] == `"4","Music","2.000","60","-14.000","0.19953","automatically"`
  expect lines[7] == "4,Music,11.800,354,4.000,1.58489,by_hand"
  expect tab.texts(css("tbody tr")).has("Music 11.800 354 4.000 1.58489 ◆ By hand")
  tab.click("Copy CSV")
  expect tab.copied() == text

  tab.type("Frame rate", "25 frames a second")
  tab.click("Download JSON")
  document = json.parse(tab.downloads()[1].body)
  third = document.root().item(2)
  expect third.at("frame").int() == 50 and third.at("decibels").float() == -14.0
}

test "a point that speech has moved over is exported at its own time, on top of the dip" {
  tab = open_tab("/")
  tab.click("Foghorn")
  tab.type("Start (s)", "10.8")
  expect exported(tab).lines().has(`"4","Music","11.800","354","-1.000","0.89125","by_hand"`)
}

test "a track's name can't break a row, or run as a formula" {
  tab = open_tab("/")
  tab.click(role(:button, "Music"))
  tab.type("Name", "=Rock, paper")
  expect exported(tab).lines()[1]
    == `"4","'=Rock, paper","0.000","0","0.000","1.00000","automatically"`
}

test "the export has the usual fades round an extra dip, which goes to 40 dB at most" {
  tab = open_tab("/")
  start_blank_project(tab)
  tab.click(role(:button, "Voice"))
  tab.click("Add a clip at the playhead")
  tab.type("Start (s)", "5")
  tab.press("enter")
  for (typed, low) in [("6", "-18.000"), ("2.5", "-14.500"), ("40", "-40.000")] {
    give_extra_dip(tab, "Clip 1", typed)
    expect exported_points(tab) == "0.000:0.000 4.600:0.000 5.000:{low} 8.000:{low} 8.800:0.000"
  }

  tab.click(role(:button, "Music"))
  tab.click("Give way to Voice")
  expect exported_points(tab) == "0.000:0.000"
}

test "the deepest dip under the lowest point is exported at −100 dB, with a gain above 0" {
  tab = open_tab("/")
  start_blank_project(tab)
  import_subtitles(tab, "Voice", srt([("Hello", 1000, 2000)]))
  tab.click(role(:button, "Music"))
  tab.type("Dip under Voice", "40000")
  add_point(tab, "0", "-60")
  expect exported_points(tab)
    == "0.000:-60.000 0.600:-60.000 1.000:-100.000 2.000:-100.000 2.800:-60.000"
  expect exported_rows(tab).map(cells => cells[5]).join(" ")
    == "0.00100 0.00100 0.00001 0.00001 0.00100"
}
