// Undo and Redo, and their keys in the Selection panel's fields.
import random
import test_tabs { BrowserTab, css, open_tab }
import ../rules/templates
import ../testing/readings { stored_project }
import ../testing/steps { extra_dip_field, extra_dip_mark, open_in_chromium, press_each, swell }

with test_tabs

test "Undo, Redo and a reload each leave the points as they were at that step" {
  tab = open_tab("/")
  raised = "+4.5 dB at 0:11.80"
  tab.press_in("Foghorn", "right")
  tab.press_in(swell, "up")
  tab.type("Hold", "0")
  for (button, expected) in [
    ("Undo", raised),
    ("Undo", swell),
    ("Undo", swell),
    ("Redo", swell),
    ("Redo", raised),
    ("Redo", raised),
    ("Undo", raised),
    ("Undo", swell),
  ] {
    tab.click(button)
    expect tab.is_visible(expected) and tab.count(css(".handle")) == 5
  }

  tab.reload()
  expect tab.is_visible(swell) and tab.count(css(".handle")) == 5
}

test "Undo keeps the last 200 steps" {
  set_time_limit(3m)
  tab = open_tab("/")
  tab.click("Foghorn")
  for _ in 0..201 { tab.press("right") }
  expect tab.value("Start (s)") == "49.1"
  for _ in 0..200 { tab.press("ctrl+z") }
  expect tab.value("Start (s)") == "29.1" and tab.is_disabled("Undo")
}

fn open_with_line_selected() -> BrowserTab {
  tab = open_in_chromium()
  tab.click("Rain or shine")
  tab
}

fn stored_extra_dip(tab: BrowserTab) -> Int { stored_project(tab).clips[10].extra_dip }

test "Ctrl+Z undoes an entry, but partway through typing it undoes only that" {
  tab = open_with_line_selected()
  tab.type(extra_dip_field, "3")
  press_each(tab, ["enter", "ctrl+z"])
  expect tab.value(extra_dip_field) == "0" and stored_project(tab) == templates.example()
  expect tab.count(extra_dip_mark) == 0 and tab.is_visible("1 warning")
  tab.press("ctrl+shift+z")
  expect tab.value(extra_dip_field) == "3" and stored_extra_dip(tab) == 3000
  press_each(tab, ["end", "5", "ctrl+z"])
  expect tab.value(extra_dip_field) == "3" and stored_extra_dip(tab) == 3000
  tab.press("ctrl+shift+z")
  expect tab.value(extra_dip_field) == "35" and stored_extra_dip(tab) == 3000
  tab.press("enter")
  expect stored_extra_dip(tab) == 35_000
}

test "the keys undo and redo an entry in each kind of field" {
  tab = open_with_line_selected()
  for (target, field, typed) in [
    ("Foghorn", "Name", "Bell"),
    ("Foghorn", "Start (s)", "30"),
    (swell, "Change (dB)", "2"),
    (css(".kind-effect .track-button"), "Name", "Sounds"),
  ] {
    tab.click(target)
    before = tab.value(field)
    tab.type(field, typed)
    tab.press("enter")
    entered = stored_project(tab)
    tab.press("ctrl+z")
    expect tab.value(field) == before and stored_project(tab) == templates.example()
    tab.press("ctrl+shift+z")
    expect tab.value(field) == typed and stored_project(tab) == entered
    tab.click("Undo")
    expect tab.value(field) == before and stored_project(tab) == templates.example()
  }
}

test "an entry that reads differently from its value is still undone" {
  tab = open_with_line_selected()
  tab.type(extra_dip_field, "2.50")
  press_each(tab, ["enter", "ctrl+z"])
  expect tab.value(extra_dip_field) == "0" and stored_extra_dip(tab) == 0
}

// The browser would take both Backspaces as one step.
test "undoing what's being typed doesn't go back past the last entry" {
  tab = open_with_line_selected()
  tab.click("Name")
  press_each(tab, ["end", "backspace", "enter", "backspace", "ctrl+z"])
  expect tab.value("Name") == "Rain or shin"
    and stored_project(tab).clips[10].name == "Rain or shin"
}

test "text that isn't a number is still being typed after Enter, but a refused number isn't" {
  tab = open_with_line_selected()
  for (typed, left) in [("soon", 3), ("41", 0)] {
    for entry in ["3", typed] {
      tab.type(extra_dip_field, entry)
      tab.press("enter")
    }

    tab.press("ctrl+z")
    expect tab.value(extra_dip_field) == "{left}" and stored_extra_dip(tab) == left * 1000
  }
}

type Step = type_digit | enter | undo_key | redo_key | other_field | undo_button | keys_elsewhere

const fields: List<Text> = ["Name", extra_dip_field]

// What those two fields should read after each entry, and what's being typed in one of them.
data Model {
  versions: List<List<Text>> = [["Rain or shine", "0"]],
  at: Int = 0,
  field: Int = 0,
  typed: Text? = none,
  undone: Text? = none,
}

fn Model.enter(edit self) {
  @undone = none
  var entered = copy @versions[@at]
  entered[@field] = @typed.take() else return
  @versions.truncate(@at + 1)
  @versions.push(entered)
  @at += 1
}

fn Model.undo(edit self) {
  @undone = @typed.take()
  if @undone is none { @at = max(@at - 1, 0) }
}

fn Model.redo(edit self) {
  if @undone is not none {
    @typed = @undone.take()
  } else if @typed is none {
    @at = min(@at + 1, @versions.size - 1)
  }
}

fn take_step(tab: BrowserTab, edit model: Model, step: Step) {
  match step {
    :type_digit => if model.typed is none {
      digit = "{(model.versions[model.at][model.field].to_int() else 0) % 9 + 1}"
      press_each(tab, ["ctrl+a", digit])
      (model.typed, model.undone) = (digit, none)
    }
    :enter => {
      tab.press("enter")
      model.enter()
    }
    :undo_key => {
      tab.press("ctrl+z")
      model.undo()
    }
    :redo_key => {
      tab.press("ctrl+shift+z")
      model.redo()
    }
    :other_field => {
      model.enter()
      model.field = 1 - model.field
      tab.click(fields[model.field])
    }
    :undo_button => if tab.is_enabled("Undo") {
      tab.click("Undo")
      model.enter()
      model.undo()
    }
    // The page leaves these keys to the browser, whose Undo can reach a field from anywhere.
    :keys_elsewhere => {
      tab.click("Project")
      press_each(tab, ["ctrl+z", "ctrl+z", "ctrl+y", "escape", "ctrl+y"])
      model.enter()
    }
  }
}

test "whatever is typed, undone and redone, the fields show the clip's values or the typing" {
  set_time_limit(2m)
  tab = open_with_line_selected()
  var model = Model {}, dice = random.new(each(0..4))
  for _ in 0..60 {
    if not tab.is_focused(fields[model.field]) { tab.click(fields[model.field]) }
    take_step(
      tab,
      edit model,
      if dice.below(4) == 0 { :type_digit } else { Step.all[dice.below(Step.all.size)] },
    )
    var shown = copy model.versions[model.at]
    clip = stored_project(tab).clips[10]
    expect shown == [clip.name, "{clip.extra_dip / 1000}"]
    if model.typed is some(text) { shown[model.field] = text }
    expect fields.map(field => tab.value(field)) == shown
  }
}
