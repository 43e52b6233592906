import widgets/toasts
import ../words/lengths { Unit, feet_and_inches, read_rounded_length }

// Any length can be typed in feet or inches. `unit` is how it's shown, and what a bare number
// means.
pub view LengthField(label: Str, inches: Int, unit: Unit = :foot, on.set: Int) {
  fn accept(typed: Str) {
    length = read_rounded_length(typed, unit)
      else return toasts.show(`Type a length such as 12' 6" or 150 in.`, kind: :warning)

    on.set(length)
  }

  shown = if unit == :foot { feet_and_inches(inches) } else { "{inches}\"" }

  <label>{label} <input value={shown} autocomplete="off" on.change={accept(value)}/></label>
}
