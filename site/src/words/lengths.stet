// Lengths as a builder writes them.

pub spec fn written(inches: Int) -> [u8] {
  (sign, size) = if inches < 0 { ("-", -inches) } else { ("", inches) }
  "{sign}{size / 12}'-{size - size / 12 * 12}\""
}

// As in 12'-6".
pub fn feet_and_inches(inches: Int) -> Text {
  claim result == written(inches)

  if inches < 0 { "-{feet_and_inches(-inches)}" } else { "{inches / 12}'-{inches % 12}\"" }
}

pub table Unit | inches: Int {
  inch         | 1
  foot         | 12
}

// Reads 12' 6", 12'-6, 12 ft 6 in, 12.5' or 150", to the nearest inch. A bare number is in `unit`.
pub fn read_length(typed: Str, unit: Unit) -> Int? {
  text = respelled(typed)
  if text.strip_prefix("-") is some(rest) {
    -(try read_unsigned(rest, unit))
  } else {
    read_unsigned(text, unit)
  }
}

// Reads the same spellings, but rounds nothing. A bare number is in inches.
pub fn read_whole_inches(typed: Str) -> Int? {
  text = respelled(typed)
  (feet, inches) = feet_apart(text, :inch)
  billionths = (try exact_amount(feet)) * 12 + (try exact_amount(inches))
  if billionths % billion == 0 { Int.of(billionths / billion) } else { none }
}

fn respelled(typed: Str) -> Text {
  var text = typed.trim().lower_ascii()
  for mark in ["′", "’"] { text = text.replace(mark, "'") }
  for word in ["inches", "inch", "in", "\u{2033}", "”", "''"] { text = text.replace(word, `"`) }
  for word in ["feet", "foot", "ft"] { text = text.replace(word, "'") }
  text
}

// The number of feet and the number of inches, as they were typed.
fn feet_apart(text: Str, unit: Unit) -> (Str, Str) {
  if text.cut('\'') is (feet, some(rest)) {
    inches = rest.strip_prefix("-") else rest
    return (feet, if rest.is_blank() { "0" } else { inches.strip_suffix(`"`) else inches })
  }

  if text.strip_suffix(`"`) is some(inches) { return ("0", inches) }
  if unit == :foot { (text, "0") } else { ("0", text) }
}

fn read_unsigned(text: Str, unit: Unit) -> Int? {
  (feet, inches) = feet_apart(text, unit)
  (try amount(feet, :foot)) + (try amount(inches, :inch))
}

fn amount(text: Str, unit: Unit) -> Int? {
  number = try text.trim().to_float()
  if 0.0 <= number < 100_000.0 { (number * F64(unit.inches)).round().to_int() } else { none }
}

type Exact = Decimal(9)

const billion = 1_000_000_000

// In billionths. It can't have a minus sign or an exponent.
fn exact_amount(text: Str) -> i128? {
  if text.has('-') or text.has('e') { return none }
  i128((try Exact.read(text.trim())).units)
}
