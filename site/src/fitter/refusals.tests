import ../rules/geometry { Rect }
import ../rules/helpers { gable, plain_roof, polygon, sideways, upright }
import ../rules/marks { MarkKind }
import ./fit { fit }

test "with no walkway there's no layout, and it says how wide a one would fit" {
  wall = [(MarkKind.chimney, Rect(0, 50, 170, 10))]
  expect fit(plain_roof(gable(200, 120), marks: wall), :mixed) == :refused(:too_narrow(30))
  expect fit(plain_roof(gable(175, 120), marks: wall), :mixed) == :refused(:too_narrow(none))
  expect fit(plain_roof(polygon([(0, 0), (300, 0), (150, 200)])), :mixed)
    == :refused(:lacks_level(:ridge))
}

test "a pin that clashes is never moved or dropped" {
  roof = plain_roof(gable(200, 120), marks: [(:vent, Rect(150, 70, 10, 10))])
  expect fit(Roof { ..roof, pins: [upright(140, 50)] }, :mixed)
    == :refused(:pin_clashes(:mark("Vent 1")))
  expect fit(Roof { ..roof, pins: [upright(40, 61)] }, :mixed)
    == :refused(:pin_clashes(:setback(:ridge)))
  expect fit(Roof { ..roof, pins: [upright(400, 0)] }, :mixed)
    == :refused(:pin_clashes(:off_the_roof))
  expect fit(Roof { ..roof, pins: [upright(40, 0), upright(50, 0)] }, :mixed)
    == :refused(:pin_clashes(:another_pin))
  expect fit(Roof { ..roof, pins: [sideways(30, 0), sideways(110, 0)] }, :mixed)
    == :refused(:pins_block_walkway)
}

test "a pin whose rail's end would break a rule is told what it runs into" {
  var roof = plain_roof(gable(200, 120), marks: [(:vent, Rect(150, 70, 10, 10))])
  (pin, clash) =
    each((upright(159, 0), Clash.setback(:rake)), (upright(109, 60), Clash.mark("Vent 1")))
  (roof.pins, roof.hardware.overhang) = ([pin], 1)
  expect fit(roof, :upright) is :offered(_)
  roof.hardware.overhang = 2
  expect fit(roof, :upright) == :refused(:pin_clashes(clash))
}
