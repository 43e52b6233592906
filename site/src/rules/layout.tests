import ./helpers { gable, plain_roof, upright }

const up_the_left: List<Point> = [Point(0, 0), Point(0, 84)]

fn small_roof() -> Roof {
  plain_roof(gable(200, 120), marks: [(:vent, Rect(150, 70, 10, 10))])
}

fn accepts(panels: [Panel], walkway: [Point] = up_the_left, pins: [Panel] = []) -> Bool {
  Layout.checked(Roof { ..small_roof(), pins }, panels, walkway) is not none
}

test "panels may touch each other, the walkway and the edge" {
  expect accepts([upright(36, 0), upright(76, 0), upright(36, 60), upright(160, 0)])
  expect accepts([])
}

test "one inch of overlap with anything is refused" {
  expect not accepts([upright(36, 0), each(upright(75, 0), upright(36, 59), upright(36, 0))])
  expect not accepts([each(upright(35, 0), upright(161, 0), upright(111, 60))])
}

test "a walkway that stops short is refused" {
  expect not accepts([], walkway: [Point(0, 0), Point(0, 83)])
  expect not accepts([], walkway: [Point(0, 1), Point(0, 84)])
  expect not accepts([], walkway: [])
}

test "a walkway may bend round a vent, but not clip it" {
  x = each(114, 115)
  bent = [Point(140, 0), Point(140, 20), Point(x, 20), Point(x, 84)]
  expect accepts([], walkway: bent) == (x == 114)
}

test "a walkway that crosses the roof keeps off a shared rail, above a panel or below it" {
  var roof = plain_roof(gable(200, 200))
  roof.hardware.gap = 5
  roof.hardware.rows_share_rails = each(false, true)
  (y, is_clear_of_rails) = each((32, true), (33, false), (132, false), (133, true))
  crossing = [Point(0, 0), Point(0, y), Point(164, y), Point(164, 164)]
  expect (Layout.checked(roof, [upright(80, 70)], crossing) is not none)
    == (is_clear_of_rails or not roof.hardware.rows_share_rails)
}

test "a walkway keeps off the ends of the rails on either side of it" {
  var roof = plain_roof(gable(200, 120))
  roof.hardware.overhang = 3
  (x, is_clear) = each((37, true), (38, false), (118, false), (119, true))
  expect (Layout.checked(roof, [upright(x, 0)], [Point(80, 0), Point(80, 84)]) is not none)
    == is_clear
}

test "a rail's end may pass under another panel" {
  var roof = plain_roof(gable(200, 120))
  roof.hardware.overhang = 6
  expect Layout.checked(roof, [upright(60, 0), upright(100, 20)], up_the_left) is not none
}

test "a pinned panel can't be moved or left out" {
  pins = [upright(50, 5)]
  expect accepts(pins, pins: pins)
  expect not accepts([upright(51, 5)], pins: pins)
  expect not accepts([], pins: pins)
}
