import ../rules/geometry { Rect }
import ../rules/helpers { gable, plain_roof, upright }
import ./rows { Choices }

fn lefts(roof: Roof) -> List<Int> {
  place_panels(roof, Choices(roof).only(:upright).best_rows([])).map(panel => panel.at.x)
}

test "a row is centered" { expect lefts(plain_roof(gable(140, 60))) == [10, 50, 90] }

test "columns come before centering" {
  roof = plain_roof(gable(140, 120), marks: [(:shade, Rect(0, 60, 58, 60))])
  expect lefts(roof) == [18, 58, 98, 58, 98]
}

test "a pin's row grows out from it, and the other rows follow" {
  roof = Roof { ..plain_roof(gable(140, 120)), pins: [upright(43, 0)] }
  expect lefts(roof) == [3, 43, 83, 3, 43, 83]
}
