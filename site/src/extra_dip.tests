import test_tabs { BrowserTab, css, open_tab, role }
import ./rules/templates
import ./testing/readings {
  drawn_volume, exported, exported_points, music_at, stored_project, warnings,
}
import ./testing/steps {
  choose_from_project_menu, choose_subtitles, drag_by, give_extra_dip, open_project_file, seek,
  start_blank_project,
}
import ./testing/subtitle_files { srt }

with test_tabs

const field = "Extra dip (dB)"
const mark = css(".extra-dip")

// The music's final volume, as the page shows it with the playhead at this time.
fn shown_volume(tab: BrowserTab, seconds: F64) -> Text {
  seek(tab, seconds)
  tab.texts(css(".kind-music .volume-now")).join(" ")
}

test "an extra dip clears one line's warning, leaves the rest alone, and is one step for Undo" {
  tab = open_tab("/")
  give_extra_dip(tab, "Rain or shine", "3")
  expect shown_volume(tab, 18.5) == "−9.0 dB" and shown_volume(tab, 25.5) == "−12.0 dB"
  expect tab.texts(role(:group, "Level of Music")) == ["−28.0 dB"]
  expect drawn_volume(tab, 23.5, 28.0) == "23.9:-14 24.0:-12 26.9:-12 27.7:0"
  expect tab.value("Dip under Skipper") == "9000" and warnings(tab).is_empty()
  expect tab.texts(css(".clip:has(.extra-dip) b")) == ["Rain or shine"] and tab.is_visible(mark)
  expect tab.attribute(role(:button, "Rain or shine"), "aria-description") == "Has an extra dip"
  tab.click("Undo")
  expect stored_project(tab) == templates.example() and tab.is_disabled("Undo")
  expect warnings(tab).size == 1 and tab.value(field) == "0" and tab.count(mark) == 0
}

test "the speech check's offer takes no account of an extra dip" {
  tab = open_tab("/")
  give_extra_dip(tab, "Rain or shine", "1")
  expect shown_volume(tab, 25.5) == "−10.0 dB"
  expect warnings(tab) == ["“Rain or shine” is 8.0 dB above Music. Deepen the dip to −12.0 dB"]
  tab.click("Deepen the dip to −12.0 dB")
  expect shown_volume(tab, 25.5) == "−13.0 dB" and shown_volume(tab, 18.5) == "−12.0 dB"
  expect warnings(tab).is_empty()
}

test "the export has the usual fades round an extra dip, which goes to 40 dB at most" {
  tab = open_tab("/")
  start_blank_project(tab)
  tab.click(role(:button, "Voice"))
  tab.click("Add a clip at the playhead")
  tab.type("Start (s)", "5")
  tab.press("enter")
  for (typed, low) in [("6", "-18.000"), ("2.5", "-14.500"), ("40", "-40.000")] {
    give_extra_dip(tab, "Clip 1", typed)
    expect exported_points(tab) == "0.000:0.000 4.600:0.000 5.000:{low} 8.000:{low} 8.800:0.000"
  }

  tab.click(role(:button, "Music"))
  tab.click("Give way to Voice")
  expect exported_points(tab) == "0.000:0.000"
}

test "an extra dip moves with its clip, and is kept by a reload and in a file" {
  tab = open_tab("/")
  give_extra_dip(tab, "Home by noon", "6")
  tab.type("Start (s)", "33.5")
  expect shown_volume(tab, 36.3) == "−20.0 dB"
  tab.reload()
  expect shown_volume(tab, 36.3) == "−20.0 dB"
  choose_from_project_menu(tab, "Save to a file")
  start_blank_project(tab)
  tab.click("Replace")
  expect tab.count(css(".clip")) == 0
  open_project_file(tab, tab.downloads()[0].body)
  expect shown_volume(tab, 36.3) == "−20.0 dB"
}

test "an extra dip has to be from 0 to 40, and a duplicate has it but a new clip doesn't" {
  tab = open_tab("/")
  tab.click("Foghorn")
  expect tab.value(field) == "0"
  give_extra_dip(tab, "Foghorn", "4")
  expect shown_volume(tab, 30.0) == "−9.0 dB"
  tab.type(field, each("41", "-3", "−3"))
  tab.press("enter")
  expect tab.is_visible("Extra dip has to be from 0 to 40 dB.") and tab.value(field) == "4"
  tab.click("Duplicate")
  expect tab.value("Start (s)") == "31" and tab.value(field) == "4"
  for button in [role(:button, "Effects"), "Add a clip at the playhead"] { tab.click(button) }
  expect tab.value("Name") == "Clip 1" and tab.value(field) == "0"
}

test "an extra dip goes along with a drag, a trim and both parts of a split" {
  tab = open_tab("/")
  give_extra_dip(tab, "Foghorn", "2.5")
  drag_by(tab, :mouse, "Foghorn", 26.0)
  tab.type("Length (s)", "3")
  seek(tab, 31.0)
  tab.click("Split at the playhead")
  marked = stored_project(tab).clips.values().filter(clip => clip.extra_dip != 0)
  expect marked.map(clip => (Int(clip.span.start), Int(clip.span.end), Int(clip.extra_dip)))
    == [(30_000, 31_000, 2500), (31_000, 33_000, 2500)]
}

test "an import carries an extra dip over, and a second one changes nothing" {
  tab = open_tab("/")
  give_extra_dip(tab, "Rain or shine", "3")
  file = srt([("Rain or shine", 24_500, 27_000), ("Cast off", 41_000, 43_000)])
  choose_subtitles(tab, "Skipper", file)
  tab.click("Import")
  for (name, extra_dip) in [("Rain or shine", "3"), ("Cast off", "0")] {
    tab.click(role(:button, name))
    expect tab.value(field) == extra_dip
  }

  (once, notice) = (stored_project(tab), "Nothing changed, since the clips match those subtitles.")
  expect music_at(tab, [26_000]) == [-12_000] and not tab.is_visible(notice)
  choose_subtitles(tab, "Skipper", file)
  tab.click("Import")
  expect tab.is_visible(notice) and stored_project(tab) == once
}

test "the mark is clear of a long name, and keeps its size on a clip that has no caption" {
  tab = open_tab("/")
  give_extra_dip(tab, "Ines?", "0.5")
  tab.type("Name", "Ines, are you there? ".repeat(10))
  tab.press("enter")
  (caption, drawn) = (css(".selected .caption"), tab.bounding_box(mark))
  expect drawn.overlaps(tab.bounding_box(css(".clip.selected")))
  expect not drawn.overlaps(tab.bounding_box(caption))
  tab.type("Start (s)", "7000")
  tab.press("enter")
  tab.reload()
  expect tab.count(css(".has-extra-dip .caption")) == 0
  expect tab.is_visible(mark) and tab.bounding_box(mark).width == drawn.width
}

test "Help tells of the field" {
  tab = open_tab("/")
  tab.click("Help")
  expect tab.has_text(css("dialog"), field)
}

// The example, as the page saved it before a clip had an extra dip.
const earlier_example = [
  `{"tracks":[`,
  `[1,{"name":"Narrator","kind":"voice","timing":{"fade_down":400,"hold":1200,"fade_up":800},"gives_way_to":[]}],`,
  `[2,{"name":"Skipper","kind":"voice","timing":{"fade_down":400,"hold":1200,"fade_up":800},"gives_way_to":[]}],`,
  `[3,{"name":"Effects","kind":"effect","timing":{"fade_down":400,"hold":1200,"fade_up":800},"gives_way_to":[]}],`,
  `[4,{"name":"Music","kind":"music","timing":{"fade_down":400,"hold":1200,"fade_up":800},"gives_way_to":[[1,14000],[2,9000],[3,5000]]}]`,
  `],"clips":[`,
  `[5,{"track":1,"name":"The harbor wakes","span":{"start":2000,"end":6000},"loudness":-16000}],`,
  `[6,{"track":1,"name":"before dawn","span":{"start":6800,"end":9500},"loudness":-16000}],`,
  `[7,{"track":1,"name":"Ines?","span":{"start":14000,"end":16000},"loudness":-16000}],`,
  `[8,{"track":2,"name":"I've fished here for years","span":{"start":16700,"end":22000},"loudness":-15000}],`,
  `[9,{"track":1,"name":"Every day?","span":{"start":20500,"end":23000},"loudness":-16000}],`,
  `[10,{"track":2,"name":"Rain or shine","span":{"start":23900,"end":26900},"loudness":-18000}],`,
  `[11,{"track":3,"name":"Foghorn","span":{"start":29000,"end":31000},"loudness":-12000}],`,
  `[12,{"track":1,"name":"Home by noon","span":{"start":33000,"end":36000},"loudness":-16000}],`,
  `[13,{"track":4,"name":"Morning theme","span":{"start":0,"end":28000},"loudness":-16000}],`,
  `[14,{"track":4,"name":"Homeward","span":{"start":28000,"end":39000},"loudness":-15000}]`,
  `],"points":[`,
  `[15,{"track":4,"time":10500,"offset":0}],`,
  `[16,{"track":4,"time":11800,"offset":4000}],`,
  `[17,{"track":4,"time":13200,"offset":0}],`,
  `[18,{"track":4,"time":37200,"offset":0}],`,
  `[19,{"track":4,"time":39000,"offset":-18000}]`,
  `],"next_id":20}`,
]

test "a project that was saved earlier opens with no extra dips, from a file or the browser" {
  tab = open_tab("/")
  before = exported(tab)
  tab.press("escape")
  start_blank_project(tab)
  if each(true, false) {
    open_project_file(tab, earlier_example.join("\n").bytes)
  } else {
    tab.store(:local, "project", earlier_example.join(""))
    tab.reload()
  }

  expect tab.count(css(".alert")) == 0 and tab.count(css(".clip")) == 10
  for clip in templates.example().clips.values() {
    tab.focus(role(:button, clip.name))
    expect tab.value("Name") == clip.name and tab.value(field) == "0"
  }

  expect exported(tab) == before and tab.is_visible("Export 28 volume points")
}

test "in brisk speech, an extra dip ends early in the next line" {
  tab = open_tab("/")
  start_blank_project(tab)
  cues = List.filled_by(100, i => ("Line {i}", 1000 + i * 1080, 2000 + i * 1080))
  choose_subtitles(tab, "Voice", srt(cues))
  tab.click("Import")
  give_extra_dip(tab, "Line 0", "10")
  expect exported_points(tab)
    == "0.000:0.000 0.600:0.000 1.000:-22.000 2.080:-22.000 2.444:-12.000 108.920:-12.000 109.720:0.000"
  tab.click(role(:button, "Music"))
  expect tab.is_visible("99 pauses bridged") and tab.count(css(".held")) == 99
}
