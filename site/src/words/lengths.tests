expect feet_and_inches(150) == `12'-6"`
expect feet_and_inches(-9) == `-0'-9"`

test "the usual spellings are read" {
  typed = each(`12' 6"`, "12'-6", "12’6”", " 12 FT 6 in ", "12.5'", `150"`, "150 inches")
  expect read_rounded_length(typed, each(Unit.all)) == 150 and read_exact_length(typed) == 150
}

test "a bare number is in the field's unit" {
  expect read_rounded_length("12.5", :foot) == 150
  expect read_rounded_length("12", :inch) == 12 and read_exact_length("12") == 12
}

test "anything else is refused" {
  typed = each("", "'", "wide", "12 6", "3 m", "1'2'", "--4", "nan", "1e30", "3'-", "3ft'")
  expect read_rounded_length(typed, :foot) is none and read_exact_length(typed) is none
}

test read_exact_length {
  ".25'"                  => 3
  "36.0"                  => 36
  "1.1' 0.8"              => 14
  "1.4'"                  => none
  "1.333333333'"          => none
  "36.000000000000000001" => none
  `-0' 6"`                => none
  "1e1"                   => none
  "9000000000'"           => 108_000_000_000
}

test "a measurement takes what a setting refuses, to the nearest inch" {
  (typed, inches) = each(
    ("1.4'", 17),
    ("1.333333333'", 16),
    ("36.000000000000000001", 36),
    (`-0' 6"`, -6),
    ("1e1", 10),
  )
  expect read_rounded_length(typed, :inch) == inches
}

test "what's written reads back" (inches: i16, unit: Unit) {
  expect read_rounded_length(feet_and_inches(inches), unit) == Int(inches)
}
