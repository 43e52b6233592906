expect feet_and_inches(150) == `12'-6"`
expect feet_and_inches(-9) == `-0'-9"`

test "the usual spellings are read" {
  typed = each(`12' 6"`, "12'-6", "12’6”", " 12 FT 6 in ", "12.5'", `150"`, "150 inches")
  expect read_length(typed, each(Unit.all)) == 150
}

test "a bare number is in the field's unit" {
  expect read_length("12.5", :foot) == 150
  expect read_length("12", :inch) == 12
}

test "anything else is refused" {
  expect read_length(each("", "'", "wide", "12 6", "3 m", "1'2'", "--4", "nan", "1e30"), :foot)
    is none
}

test "what's written reads back" (inches: i16, unit: Unit) {
  expect read_length(feet_and_inches(inches), unit) == Int(inches)
}
