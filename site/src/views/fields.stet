// Fields that take effect on Enter, or as the focus leaves. Each turns down what it can't use.
import browser
import unicode
import widgets/toasts
import ../rules/units { thousandths, whole_units }
import ../state/commands

type Typing = idle | under_way | undone(Text)

pub view NameField(name: Text, on.enter: Text) {
  fn submit(typed: Str) {
    if typed.is_empty() {
      toasts.show("A name can't be blank.", kind: :warning)
    } else {
      on.enter(typed)
    }
  }

  <Field class="name-field" saved={name}>
    "Name" <input value={name} on.change={submit(unicode.trim(value))}/>
  </Field>
}

// The amounts are in thousandths, and are typed as seconds or decibels.
pub view NumberField(label: Str, unit: Str, amount: Int, least: Int, most: Int, on.enter: Int) {
  live shown = whole_units(amount)

  fn submit(typed: F64) {
    if thousandths(typed) is some(entered) and least <= entered <= most {
      on.enter(entered)
    } else {
      toasts.show(
        "{label} has to be from {whole_units(least)} to {whole_units(most)} {unit}.",
        kind: :warning,
      )
    }
  }

  <Field saved="{@shown}">
    "{label} ({unit})" <input autocomplete="off" value={@shown} on.change={submit(value)}/>
  </Field>
}

// Undo and Redo take back and bring back what's being typed, and otherwise work on the project.
// The browser's own are turned off. They go back through earlier entries, even from outside the
// field, and would leave it showing a value that isn't saved.
view Field(saved: Text, children: view(), ...label) {
  var typing = Typing.idle

  fn press(event: KeyEvent) {
    if event.key == "Enter" { @typing = :idle }
    command = commands.history_command(event) else return
    input = browser.event_of(event.handle)?.target?.as<HTMLInputElement>() else return
    event.prevent_default()

    // Text that isn't a number is still there after Enter.
    if not input.validity.valid and input.value != saved { @typing = :under_way }
    match (command, copy @typing) {
      (:undo, :under_way) => {
        @typing = :undone(input.value)
        retype(saved)
      }
      (:redo, :undone(text)) => {
        @typing = :under_way
        retype(text)
      }
      (:redo, :under_way) => {}
      else => {
        @typing = :idle
        commands.run(command)
      }
    }
  }

  fn hear_edit(event: InputEvent) {
    match event.input_type {
      "historyUndo" | "historyRedo" => event.prevent_default()
      "insertLineBreak" => {}
      else => @typing = :under_way
    }
  }

  <label
    on.mount={element.on_beforeinput(event => hear_edit(event))}
    on.keydown={press(event)}
    on.focusout={@typing = :idle}
    ...
  >
    children()
  </label>
}

// Replaces the text of the field that has the focus. Enter wouldn't save a value that was assigned.
fn retype(text: Str) {
  _ = document.exec_command(:select_all)
  _ = document.exec_command(:insert_text, text)
}
