// Lengths as a builder writes them. There are two ways to read one, and both take 12' 6", 12'-6,
// 12 ft 6 in, 12.5' and 150". A measurement is rounded, and a setting is exact or else refused.

pub spec fn written(inches: Int) -> [u8] {
  (sign, size) = if inches < 0 { ("-", -inches) } else { ("", inches) }
  "{sign}{size / 12}'-{size - size / 12 * 12}\""
}

// As in 12'-6".
pub fn feet_and_inches(inches: Int) -> Text {
  claim result == written(inches)

  if inches < 0 { "-{feet_and_inches(-inches)}" } else { "{inches / 12}'-{inches % 12}\"" }
}

pub table Unit | inches: Int {
  inch         | 1
  foot         | 12
}

// A measurement, whose feet and inches are each rounded to the nearest inch. It may be negative,
// and a bare number is in `unit`.
pub fn read_rounded_length(typed: Str, unit: Unit) -> Int? {
  text = respelled(typed)
  (sign, unsigned) = if text.strip_prefix("-") is some(rest) { (-1, rest) } else { (1, text[..]) }
  (feet, inches) = feet_apart(unsigned, unit)
  sign * ((try rounded_inches(feet, :foot)) + (try rounded_inches(inches, :inch)))
}

// This reads a float, so it takes any number of decimal places.
fn rounded_inches(amount: Str, unit: Unit) -> Int? {
  number = try amount.trim().to_float()
  if 0.0 <= number < 100_000.0 { (number * F64(unit.inches)).round().to_int() } else { none }
}

// A setting, which has to come to whole inches. A bare number is in inches.
pub fn read_exact_length(typed: Str) -> Int? {
  text = respelled(typed)
  (feet, inches) = feet_apart(text, :inch)
  total = (try billionths(feet, :foot)) + (try billionths(inches, :inch))
  if total % billion == 0 { Int.of(total / billion) } else { none }
}

type Exact = Decimal(9)

const billion = 1_000_000_000

// In billionths of an inch. A float won't do here, since it would take 36.000000000000000001
// for 36. The amount can't have a minus sign or an exponent.
fn billionths(amount: Str, unit: Unit) -> i128? {
  if amount.has('-') or amount.has('e') { return none }
  i128((try Exact.read(amount.trim())).units) * unit.inches
}

fn respelled(typed: Str) -> Text {
  var text = typed.trim().lower_ascii()
  for mark in ["′", "’"] { text = text.replace(mark, "'") }
  for word in ["inches", "inch", "in", "\u{2033}", "”", "''"] { text = text.replace(word, `"`) }
  for word in ["feet", "foot", "ft"] { text = text.replace(word, "'") }
  text
}

// The number of feet and the number of inches, as they were typed.
fn feet_apart(text: Str, unit: Unit) -> (Str, Str) {
  if text.cut('\'') is (feet, some(rest)) {
    inches = rest.strip_prefix("-") else rest
    return (feet, if rest.is_blank() { "0" } else { inches.strip_suffix(`"`) else inches })
  }

  if text.strip_suffix(`"`) is some(inches) { return ("0", inches) }
  if unit == :foot { (text, "0") } else { ("0", text) }
}
