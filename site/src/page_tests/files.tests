// Starting a project, saving it to a file, and opening one.
import test_tabs { css, open_tab, role }
import ../rules/templates
import ../testing/readings { exported, shown_volume }
import ../testing/steps {
  choose_from_project_menu, extra_dip_field, give_extra_dip, open_project_file, start_blank_project,
  swell,
}
import ../testing/subtitle_files { first_cut }

with test_tabs

test "a project that's saved to a file can be opened again" {
  tab = open_tab("/")
  tab.press_in(swell, "up")
  choose_from_project_menu(tab, "Save to a file")
  start_blank_project(tab)
  tab.click("Replace")
  expect tab.texts(css(".track-button")) == ["Voice", "Music"] and tab.count(css(".clip")) == 0
  open_project_file(tab, tab.downloads()[0].body)
  expect tab.is_visible("+4.5 dB at 0:11.80") and tab.count(css(".clip")) == 10
}

test "work is replaced only after a yes, and Undo brings it back" {
  tab = open_tab("/")
  tab.press_in("Foghorn", "delete")
  choose_from_project_menu(tab, "Load the example")
  tab.click("Cancel")
  expect tab.count(css(".clip")) == 9
  choose_from_project_menu(tab, "Load the example")
  tab.click("Replace")
  expect tab.count(css(".clip")) == 10 and tab.is_visible("Try it")
  tab.click("Undo")
  expect tab.count(css(".clip")) == 9
}

test "a file that isn't a project changes nothing" {
  tab = open_tab("/")
  tab.add_file("other.json", "application/json", each(`{}`, `[]`, "hello").bytes)
  tab.drop_files(css(".timeline"), ["other.json"])
  expect tab.is_visible("That file isn't a project that was saved here.")
    and tab.is_disabled("Undo")
}

test "the page says so if what it kept can't be read" {
  tab = open_tab("/")
  tab.store(:local, "project", "damaged")
  tab.reload()
  expect tab.has_text(css(".alert"), "couldn't be read") and tab.count(css(".clip")) == 10
}

test "a file isn't a project just because it has a next_id" {
  tab = open_tab("/")
  text = each(`{"orders":[],"next_id":5}`, `{"next_id":9223372036854775807}`)
  open_project_file(tab, text.bytes)
  expect tab.is_visible("That file isn't a project that was saved here.")
    and tab.is_disabled("Undo")
}

test "subtitles that are dropped or opened get a notice of how to import them, as Help says too" {
  set_time_limit(2m)
  tab = open_tab("/")
  tab.add_file("film.txt", "text/plain", each(first_cut, "WEBVTT", "1\n0:01,x --> 0:02\nHi").bytes)
  if each(true, false) {
    tab.drop_files(css(".timeline"), ["film.txt"])
  } else {
    tab.type(css("input[type=file]"), "film.txt")
  }

  expect tab.is_visible("Those are subtitles. Select a voice track, and choose Import subtitles.")
    and tab.is_disabled("Undo")
  tab.click("Help")
  expect tab.has_text(css("dialog"), "Import subtitles from a voice track's Selection panel")
}

test "an extra dip moves with its clip, and is kept by a reload and in a file" {
  tab = open_tab("/")
  give_extra_dip(tab, "Home by noon", "6")
  tab.type("Start (s)", "33.5")
  expect shown_volume(tab, 36.3) == "−20.0 dB"
  tab.reload()
  expect shown_volume(tab, 36.3) == "−20.0 dB"
  choose_from_project_menu(tab, "Save to a file")
  start_blank_project(tab)
  tab.click("Replace")
  expect tab.count(css(".clip")) == 0
  open_project_file(tab, tab.downloads()[0].body)
  expect shown_volume(tab, 36.3) == "−20.0 dB"
}

// The example, as the page saved it before a clip had an extra dip.
const earlier_example = [
  `{"tracks":[`,
  `[1,{"name":"Narrator","kind":"voice","timing":{"fade_down":400,"hold":1200,"fade_up":800},"gives_way_to":[]}],`,
  `[2,{"name":"Skipper","kind":"voice","timing":{"fade_down":400,"hold":1200,"fade_up":800},"gives_way_to":[]}],`,
  `[3,{"name":"Effects","kind":"effect","timing":{"fade_down":400,"hold":1200,"fade_up":800},"gives_way_to":[]}],`,
  `[4,{"name":"Music","kind":"music","timing":{"fade_down":400,"hold":1200,"fade_up":800},"gives_way_to":[[1,14000],[2,9000],[3,5000]]}]`,
  `],"clips":[`,
  `[5,{"track":1,"name":"The harbor wakes","span":{"start":2000,"end":6000},"loudness":-16000}],`,
  `[6,{"track":1,"name":"before dawn","span":{"start":6800,"end":9500},"loudness":-16000}],`,
  `[7,{"track":1,"name":"Ines?","span":{"start":14000,"end":16000},"loudness":-16000}],`,
  `[8,{"track":2,"name":"I've fished here for years","span":{"start":16700,"end":22000},"loudness":-15000}],`,
  `[9,{"track":1,"name":"Every day?","span":{"start":20500,"end":23000},"loudness":-16000}],`,
  `[10,{"track":2,"name":"Rain or shine","span":{"start":23900,"end":26900},"loudness":-18000}],`,
  `[11,{"track":3,"name":"Foghorn","span":{"start":29000,"end":31000},"loudness":-12000}],`,
  `[12,{"track":1,"name":"Home by noon","span":{"start":33000,"end":36000},"loudness":-16000}],`,
  `[13,{"track":4,"name":"Morning theme","span":{"start":0,"end":28000},"loudness":-16000}],`,
  `[14,{"track":4,"name":"Homeward","span":{"start":28000,"end":39000},"loudness":-15000}]`,
  `],"points":[`,
  `[15,{"track":4,"time":10500,"offset":0}],`,
  `[16,{"track":4,"time":11800,"offset":4000}],`,
  `[17,{"track":4,"time":13200,"offset":0}],`,
  `[18,{"track":4,"time":37200,"offset":0}],`,
  `[19,{"track":4,"time":39000,"offset":-18000}]`,
  `],"next_id":20}`,
]

test "a project that was saved earlier opens with no extra dips, from a file or the browser" {
  tab = open_tab("/")
  before = exported(tab)
  tab.press("escape")
  start_blank_project(tab)
  if each(true, false) {
    open_project_file(tab, earlier_example.join("\n").bytes)
  } else {
    tab.store(:local, "project", earlier_example.join(""))
    tab.reload()
  }

  expect tab.count(css(".alert")) == 0 and tab.count(css(".clip")) == 10
  for clip in templates.example().clips.values() {
    tab.focus(role(:button, clip.name))
    expect tab.value("Name") == clip.name and tab.value(extra_dip_field) == "0"
  }

  expect exported(tab) == before and tab.is_visible("Export 28 volume points")
}
