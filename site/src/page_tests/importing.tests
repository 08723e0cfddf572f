// Importing subtitles.
import test_tabs { BrowserTab, css, open_tab, role }
import ../rules/project { HandPoint }
import ../rules/templates
import ../testing/plain_values { lines_on }
import ../testing/readings { announced, exported, music_at, stored_project }
import ../testing/steps {
  choose_from_project_menu, choose_subtitles, extra_dip_field, give_extra_dip, import_subtitles,
  press_each, start_blank_project, store_project,
}
import ../testing/subtitle_files { first_cut, second_cut, srt }

with test_tabs

fn is_untouched(tab: BrowserTab) -> Bool {
  stored_project(tab) == templates.example() and tab.is_disabled("Undo")
}

test "only a voice track offers to import subtitles" {
  tab = open_tab("/")
  for (target, is_offered) in [
    ("Skipper", true), ("Effects", false), ("Music", false), ("Ines?", false),
  ] {
    tab.click(role(:button, target))
    expect tab.is_visible("Import subtitles") == is_offered
  }
}

test "an SRT file replaces the narration once it's agreed to, as one step" {
  tab = open_tab("/")
  file = "\u{feff}" + first_cut.replace("\n", "\r\n")
  choose_subtitles(tab, "Narrator", file)
  expect announced(tab) == ["Narrator loses 5 clips and gets 3.", "1 cue is skipped."]
  expect tab.value("Shift by (s)") == "0"
  if each(true, false) { tab.click("Cancel") } else { tab.press("escape") }
  expect not tab.is_visible(role(:dialog)) and is_untouched(tab)

  import_subtitles(tab, "Narrator", file)
  expect lines_on(stored_project(tab), 1) == [
    (3000, 7000, "The harbor wakes", -16_000),
    (7800, 10_500, "before dawn", -16_000),
    (33_000, 36_000, "[softly] Home by [noon]", -16_000),
  ]
  expect tab.texts(css("[aria-label='Narrator track'] .clip b"))
    == ["The harbor wakes", "before dawn", "[softly] Home by [noon]"]
  tab.click(role(:button, "Music"))
  expect music_at(tab, [7400, 15_000]) == [-14_000, 0] and tab.is_visible("1 pause bridged")
  expect stored_project(tab).points == templates.example().points
  tab.click("Undo")
  expect is_untouched(tab)
}

test "typed loudness survives in order of start, and a second import changes nothing" {
  tab = open_tab("/")
  file = srt([
    ("Rain or shine", 30_000, 32_000),
    ("Rain or shine", 25_000, 28_000),
    ("I've fished here for years", 17_000, 22_300),
    ("rain or shine", 500, 550),
  ])
  notice = "Nothing changed, since the clips match those subtitles."
  for is_repeat in [false, true] {
    import_subtitles(tab, "Skipper", file)
    expect lines_on(stored_project(tab), 2) == [
      (500, 550, "rain or shine", -16_000),
      (17_000, 22_300, "I've fished here for years", -15_000),
      (25_000, 28_000, "Rain or shine", -18_000),
      (30_000, 32_000, "Rain or shine", -16_000),
    ]
    expect tab.is_visible(notice) == is_repeat
  }

  tab.click("Undo")
  expect is_untouched(tab)
}

test "an import carries an extra dip over, and a second one changes nothing" {
  tab = open_tab("/")
  give_extra_dip(tab, "Rain or shine", "3")
  file = srt([("Rain or shine", 24_500, 27_000), ("Cast off", 41_000, 43_000)])
  import_subtitles(tab, "Skipper", file)
  for (name, extra_dip) in [("Rain or shine", "3"), ("Cast off", "0")] {
    tab.click(role(:button, name))
    expect tab.value(extra_dip_field) == extra_dip
  }

  (once, notice) = (stored_project(tab), "Nothing changed, since the clips match those subtitles.")
  expect music_at(tab, [26_000]) == [-12_000] and not tab.is_visible(notice)
  import_subtitles(tab, "Skipper", file)
  expect tab.is_visible(notice) and stored_project(tab) == once
}

test "voice tags send cues to their speakers' tracks, and make one that's missing" {
  tab = open_tab("/")
  choose_subtitles(tab, "Narrator", second_cut)
  expect announced(tab) == [
    "Skipper loses 2 clips and gets 1.",
    "Ines, a new track, loses 0 clips and gets 1.",
    "0 cues are skipped.",
  ]
  tab.click("Import")
  film = stored_project(tab)
  ines = film.tracks.keys().last() else panic("there are tracks")
  expect lines_on(film, 1) == lines_on(templates.example(), 1)
  expect lines_on(film, 2) == [(24_000, 27_000, "Rain or shine", -18_000)]
  expect lines_on(film, ines) == [(26_000, 28_500, "Fish & chips <hot>", -16_000)]
  expect tab.texts(css(".kind-voice .track-button")) == ["Narrator", "Skipper", "Ines"]
  expect film.tracks[4].gives_way_to.get(ines) == 12_000
  expect music_at(tab, [25_000, 26_500]) == [-9000, -12_000]

  choose_subtitles(tab, "Narrator", second_cut)
  expect announced(tab)[1] == "Ines loses 1 clip and gets 1."
  tab.click("Import")
  expect stored_project(tab) == film
  tab.click("Undo")
  expect is_untouched(tab)
}

test "Import waits for a shift that keeps the clips within the ten hours" {
  set_time_limit(2m)
  tab = open_tab("/")
  choose_subtitles(tab, "Narrator", srt([("Ines?", 3_602_000, 3_606_000)]))
  outside = "With this shift, a clip would fall outside the timeline's ten hours."
  for (typed, problem) in [
    ("-3603", outside),
    ("−3603", outside),
    ("32395", outside),
    ("32394.001", outside),
    ("1e300", outside),
    ("", "The shift has to be a number."),
    ("soon", "The shift has to be a number."),
  ] {
    tab.type("Shift by (s)", typed)
    tab.press("enter")
    expect tab.is_disabled("Import") and tab.texts(css("#import-problem")) == [problem]
  }

  for typed in ["-3602", "32394", " +0.5 ", each("-3600", "−3600")] {
    tab.type("Shift by (s)", typed)
    expect tab.is_enabled("Import") and not tab.is_visible(outside)
  }

  tab.click("Import")
  tab.reload()
  tab.click("Ines?")
  expect tab.value("Start (s)") == "2" and tab.value("Length (s)") == "4"
}

test "a file that's refused changes nothing, and a notice says why" {
  set_time_limit(2m)
  tab = open_tab("/")
  times = "00:00:07,800 --> 00:00:10,500"
  choose_from_project_menu(tab, "Save to a file")
  not_subtitles = "That file isn't SRT or WebVTT subtitles in UTF-8."
  files: List<(List<u8>, Text)> = [
    (
      first_cut.replace(times, "00:00:07,800 --> 00:00:07,000").into_bytes(),
      "The cue on line 7 ends before it starts.",
    ),
    (
      first_cut.replace(times, "00:00:07,8x0 --> 00:00:10,500").into_bytes(),
      "The cue's times on line 7 can't be read.",
    ),
    (
      srt([("♪ la la ♪", 0, 1000), ("<i></i>", 1000, 2000), ("Hello", 5000, 5000)]).into_bytes(),
      "Those subtitles have no speech.",
    ),
    ([], not_subtitles),
    (tab.downloads()[0].body, not_subtitles),
    (concat([first_cut, [u8(0xe9)]]), not_subtitles),
  ]
  for (file, notice) in files {
    choose_subtitles(tab, "Narrator", file)
    expect tab.is_visible(notice) and tab.count(css(".toast")) == 1
    expect not tab.is_visible(role(:dialog)) and is_untouched(tab)
    tab.reload()
  }
}

test "cues that touch, overlap or are out of order make passages like any clips" {
  tab = open_tab("/")
  start_blank_project(tab)
  spans = [(9200, 10_000), (2000, 4000), (4000, 6000), (5000, 5500), (6500, 8000)]
  import_subtitles(tab, "Voice", srt(spans.map(((start, end)) => ("Line", start, end))))
  tab.click(role(:button, "Music"))
  expect tab.count(css(".clip")) == 5 and tab.is_visible("1 pause bridged")
  expect music_at(tab, List.filled_by(6001, i => 2000 + i)).all(level => level == -12_000)
  expect music_at(tab, [8800]) == [0]
}

test "no key in the dialog reaches the track behind it, and a mistyped shift stays to be mended" {
  set_time_limit(2m)
  tab = open_tab("/")
  tab.press_in("Foghorn", "right")
  before = stored_project(tab)
  choose_subtitles(tab, "Narrator", first_cut)
  for place in [css("dialog h2"), css("dialog li")] {
    tab.click(place)
    press_each(tab, ["backspace", "delete", "ctrl+z"])
  }

  for key in ["backspace", "delete", "ctrl+z"] { tab.press_in("Cancel", key) }
  tab.type("Shift by (s)", "1 hour")
  tab.click(css("dialog h2"))
  tab.press("tab")
  expect tab.value("Shift by (s)") == "1 hour" and tab.is_disabled("Import")
  tab.press("escape")
  expect stored_project(tab) == before and not tab.is_visible(role(:dialog))
  choose_subtitles(tab, "Narrator", first_cut)
  expect tab.value("Shift by (s)") == "0"
}

test "an import shows the whole timeline, and one that changes nothing leaves Redo alone" {
  tab = open_tab("/")
  for _ in 0..2 { tab.click("Zoom in") }
  file = srt([("Late", 60_000, 61_000)])
  choose_subtitles(tab, "Narrator", file)
  tab.press("enter")
  expect tab.is_disabled("Zoom out") and tab.is_visible("Late")
  tab.press_in("Late", "right")
  tab.click("Undo")
  import_subtitles(tab, "Narrator", file)
  tab.click("Redo")
  expect lines_on(stored_project(tab), 1) == [(60_100, 61_100, "Late", -16_000)]
}

test "a cue of a millisecond is an ordinary clip, to be warned of, moved and exported" {
  tab = open_tab("/")
  import_subtitles(tab, "Skipper", srt([("Oh", 25_000, 25_001)]))
  tab.click("“Oh”")
  press_each(tab, ["right", "d"])
  expect lines_on(stored_project(tab), 2)
    == [(25_100, 25_101, "Oh", -16_000), (25_101, 25_102, "Oh", -16_000)]
  expect exported(tab).contains(`"Music","25.102","753","-9.000"`)
}

test "the dialog follows another tab's edits, and can't import to a track that has gone" {
  (tab, other) = (open_tab("/"), open_tab("/"))
  choose_subtitles(tab, "Narrator", first_cut)
  other.press_in("Ines?", "delete")
  expect announced(tab)[0] == "Narrator loses 4 clips and gets 3."
  other.click(role(:button, "Narrator"))
  other.click("Delete track")
  expect tab.is_disabled("Import") and tab.is_visible("The track that you selected has gone.")
}

test "an import doesn't overwrite a point that this tab hasn't shown" {
  tab = open_tab("/")
  choose_subtitles(tab, "Narrator", first_cut)
  var newer = templates.example()
  newer.add_point(HandPoint { track: 1, time: 20_000, offset: 3000 })
  store_project(tab, newer, is_heard: false)
  tab.click("Import")
  expect stored_project(tab) == newer
  expect tab.is_visible("Another tab has changed the project, so try that again.")
}

test "an import that there's no room to save stays on the page, and leaving asks" {
  tab = open_tab("/")
  tab.set_storage_full(true)
  import_subtitles(tab, "Narrator", second_cut)
  expect tab.is_visible("Fish & chips <hot>")
    and tab.is_visible("Your changes couldn't be saved on this device.")
  tab.reload()
  expect tab.browser_messages() == ["Leave site?"]
}
