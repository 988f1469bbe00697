import widgets/toasts
import ../rules/typed { Limits }

// A field for a number, with its unit. `on.change` only hears of a finished entry that's within
// the limits. Any other is taken back, with a word on what's allowed.
pub view Entry(
  label: Str,
  unit: Str,
  limits: Limits,
  amount: Int,
  on.change: Int,
  hint: Str? = none,
  shows_label: Bool = true,
) {
  fn enter(text: Str) {
    match limits.read(text) {
      some(units) => on.change(units)
      none => toasts.show("{label} has to be {limits.describe()}.", kind: :warning)
    }
  }

  <label class="entry">
    if shows_label { <span>{label}</span> }
    <span class="input">
      <input
        inputmode="decimal"
        aria-label={label}
        aria-description={unit}
        data-tip={hint}
        value={limits.write(amount)}
        on.change={enter(value)}
      />
      <span class="unit">{unit}</span>
    </span>
  </label>
}

// A field for a number in a form. Once the form has been sent, it says what's wrong with its text.
pub view FormEntry(label: Str, unit: Str, limits: Limits, edit text: Text, was_sent: Bool) {
  is_wrong = was_sent and limits.read(@text) is none

  <label>
    {label}
    <span class="input">
      <input
        inputmode="decimal"
        aria-label={label}
        aria-description={unit}
        aria-invalid={is_wrong}
        value={edit @text}
      />
      <span class="unit">{unit}</span>
    </span>
    if is_wrong {
      <small class="danger" role="alert">"Enter {limits.describe()}."</small>
    }
  </label>
}
