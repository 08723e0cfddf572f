import test_tabs { BrowserTab, css, open_tab, role }
import ./helpers { drag_by, exported, seek, stored_project }
import ./rules/templates

with test_tabs

const field = "Extra dip (dB)"

fn give_extra_dip(tab: BrowserTab, name: Str, decibels: Str) {
  tab.click(role(:button, name))
  tab.type(field, decibels)
  tab.press("enter")
}

test "an extra dip has to be from 0 to 40, and a duplicate has it but a new clip doesn't" {
  tab = open_tab("/")
  tab.click("Foghorn")
  expect tab.value(field) == "0"
  give_extra_dip(tab, "Foghorn", "4")
  tab.type(field, each("41", "-3", "−3"))
  tab.press("enter")
  expect tab.is_visible("Extra dip has to be from 0 to 40 dB.") and tab.value(field) == "4"
  tab.click("Duplicate")
  expect tab.value("Start (s)") == "31" and tab.value(field) == "4"
  for button in [role(:button, "Effects"), "Add a clip at the playhead"] { tab.click(button) }
  expect tab.value("Name") == "Clip 1" and tab.value(field) == "0"
}

test "an extra dip goes along with a drag, a trim and both parts of a split" {
  tab = open_tab("/")
  give_extra_dip(tab, "Foghorn", "2.5")
  drag_by(tab, :mouse, "Foghorn", 26.0)
  tab.type("Length (s)", "3")
  seek(tab, 31.0)
  tab.click("Split at the playhead")
  marked = stored_project(tab).clips.values().filter(clip => clip.extra_dip != 0)
  expect marked.map(clip => (Int(clip.span.start), Int(clip.span.end), Int(clip.extra_dip)))
    == [(30_000, 31_000, 2500), (31_000, 33_000, 2500)]
}

// The example, as the page saved it before a clip had an extra dip.
const earlier_example = [
  `{"tracks":[`,
  `[1,{"name":"Narrator","kind":"voice","timing":{"fade_down":400,"hold":1200,"fade_up":800},"gives_way_to":[]}],`,
  `[2,{"name":"Skipper","kind":"voice","timing":{"fade_down":400,"hold":1200,"fade_up":800},"gives_way_to":[]}],`,
  `[3,{"name":"Effects","kind":"effect","timing":{"fade_down":400,"hold":1200,"fade_up":800},"gives_way_to":[]}],`,
  `[4,{"name":"Music","kind":"music","timing":{"fade_down":400,"hold":1200,"fade_up":800},"gives_way_to":[[1,14000],[2,9000],[3,5000]]}]`,
  `],"clips":[`,
  `[5,{"track":1,"name":"The harbor wakes","span":{"start":2000,"end":6000},"loudness":-16000}],`,
  `[6,{"track":1,"name":"before dawn","span":{"start":6800,"end":9500},"loudness":-16000}],`,
  `[7,{"track":1,"name":"Ines?","span":{"start":14000,"end":16000},"loudness":-16000}],`,
  `[8,{"track":2,"name":"I've fished here for years","span":{"start":16700,"end":22000},"loudness":-15000}],`,
  `[9,{"track":1,"name":"Every day?","span":{"start":20500,"end":23000},"loudness":-16000}],`,
  `[10,{"track":2,"name":"Rain or shine","span":{"start":23900,"end":26900},"loudness":-18000}],`,
  `[11,{"track":3,"name":"Foghorn","span":{"start":29000,"end":31000},"loudness":-12000}],`,
  `[12,{"track":1,"name":"Home by noon","span":{"start":33000,"end":36000},"loudness":-16000}],`,
  `[13,{"track":4,"name":"Morning theme","span":{"start":0,"end":28000},"loudness":-16000}],`,
  `[14,{"track":4,"name":"Homeward","span":{"start":28000,"end":39000},"loudness":-15000}]`,
  `],"points":[`,
  `[15,{"track":4,"time":10500,"offset":0}],`,
  `[16,{"track":4,"time":11800,"offset":4000}],`,
  `[17,{"track":4,"time":13200,"offset":0}],`,
  `[18,{"track":4,"time":37200,"offset":0}],`,
  `[19,{"track":4,"time":39000,"offset":-18000}]`,
  `],"next_id":20}`,
]

test "a project that was saved earlier opens with no extra dips, from a file or the browser" {
  tab = open_tab("/")
  before = exported(tab)
  tab.press("escape")
  for button in ["Project", "Start a blank project"] { tab.click(button) }
  if each(true, false) {
    tab.add_file("film.json", "application/json", earlier_example.join("\n").bytes)
    tab.type(css("input[type=file]"), "film.json")
  } else {
    tab.store(:local, "project", earlier_example.join(""))
    tab.reload()
  }

  expect tab.count(css(".alert")) == 0 and tab.count(css(".clip")) == 10
  for clip in templates.example().clips.values() {
    tab.focus(role(:button, clip.name))
    expect tab.value("Name") == clip.name and tab.value(field) == "0"
  }

  expect exported(tab) == before and tab.is_visible("Export 28 volume points")
}
