// Fields that take effect on Enter, or as the focus leaves. Each turns down what it can't use.
import unicode
import widgets/toasts
import ../rules/units { whole_units }

pub view NameField(name: Text, on.enter: Text) {
  fn submit(typed: Str) {
    if typed.is_empty() {
      toasts.show("A name can't be blank.", kind: :warning)
    } else {
      on.enter(typed)
    }
  }

  <label class="name-field">
    "Name" <input value={name} on.change={submit(unicode.trim(value))}/>
  </label>
}

// The amounts are in thousandths, and are typed as seconds or decibels.
pub view NumberField(label: Str, unit: Str, amount: Int, least: Int, most: Int, on.enter: Int) {
  live shown = whole_units(amount)

  fn submit(typed: F64) {
    if (typed * 1000.0).round().to_int() is some(entered) and least <= entered <= most {
      on.enter(entered)
    } else {
      toasts.show(
        "{label} has to be from {whole_units(least)} to {whole_units(most)} {unit}.",
        kind: :warning,
      )
    }
  }

  <label>
    "{label} ({unit})" <input autocomplete="off" value={@shown} on.change={submit(value)}/>
  </label>
}
