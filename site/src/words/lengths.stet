// Lengths as a builder writes them.

pub spec fn written(inches: Int) -> [u8] {
  (sign, size) = if inches < 0 { ("-", -inches) } else { ("", inches) }
  "{sign}{size / 12}'-{size - size / 12 * 12}\""
}

// As in 12'-6".
pub fn feet_and_inches(inches: Int) -> Text {
  claim result == written(inches)

  if inches < 0 { "-{feet_and_inches(-inches)}" } else { "{inches / 12}'-{inches % 12}\"" }
}

pub table Unit | inches: Int {
  inch         | 1
  foot         | 12
}

// Reads 12' 6", 12'-6, 12 ft 6 in, 12.5' or 150", to the nearest inch. A bare number is in `unit`.
pub fn read_length(typed: Str, unit: Unit) -> Int? {
  text = respelled(typed)
  if text.strip_prefix("-") is some(rest) {
    -(try read_unsigned(rest, unit))
  } else {
    read_unsigned(text, unit)
  }
}

fn respelled(typed: Str) -> Text {
  var text = typed.trim().lower_ascii()
  for word in ["feet", "foot", "ft", "′", "’"] { text = text.replace(word, "'") }
  for word in ["inches", "inch", "in", "\u{2033}", "”", "''"] { text = text.replace(word, `"`) }
  text.replace("'-", "'")
}

fn read_unsigned(text: Str, unit: Unit) -> Int? {
  if text.cut('\'') is (feet, some(rest)) {
    inches = if rest.is_blank() { 0 } else { try amount(rest.strip_suffix(`"`) else rest, :inch) }
    return (try amount(feet, :foot)) + inches
  }

  if text.strip_suffix(`"`) is some(inches) { amount(inches, :inch) } else { amount(text, unit) }
}

fn amount(text: Str, unit: Unit) -> Int? {
  number = try text.trim().to_float()
  if 0.0 <= number < 100_000.0 { (number * F64(unit.inches)).round().to_int() } else { none }
}
