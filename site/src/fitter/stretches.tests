import ../rules/helpers { crooked, gable, plain_roof, upright }
import ../rules/layout { is_blocked }
import ../rules/settings { Hardware, Overhang }
import ./random_roofs { random_roof, random_roof_on }

test "a vent splits only the rows that it's in" {
  roof = plain_roof(gable(200, 130), marks: [(:vent, Rect(90, 60, 10, 10))])
  expect free_stretches(roof, :upright, each(0, 70)) == [Stretch { from: 0, to: 200 }]
  expect free_stretches(roof, :upright, each(1, 69))
    == [Stretch { from: 0, to: 90 }, Stretch { from: 100, to: 200 }]
}

test "the gap between panels isn't kept from an edge" {
  var roof = plain_roof(gable(200, 130))
  roof.hardware.gap = 2
  expect free_stretches(roof, :upright, 0) == [Stretch { from: 0, to: 200 }]
}

test "a stretch knows about a pin only in its own row" {
  roof = Roof { ..plain_roof(gable(200, 130)), pins: [upright(80, 5)] }
  expect free_stretches(roof, :upright, 5) == [
    Stretch { from: 0, to: 80, has_pin_after: true },
    Stretch { from: 120, to: 200, has_pin_before: true },
  ]
  expect free_stretches(roof, :upright, 6)
    == [Stretch { from: 0, to: 80 }, Stretch { from: 120, to: 200 }]
}

test "the stretches hold exactly the panels that the rules allow" (
  seed: u32,
  orientation: Orientation,
  height: u8,
  rows_share_rails: Bool,
  overhang: Overhang,
) {
  var roof = random_roof(seed)
  roof.hardware = Hardware { ..roof.hardware, rows_share_rails, overhang }
  y = Int(height) % 80 - 8
  stretches = free_stretches(roof, orientation, y)
  for x in roof.bounds.left - 2..roof.bounds.right {
    fits = stretches.any(it => it.from <= x and x + roof.hardware.across(orientation) <= it.to)
    expect fits == roof.allows(Panel { at: Point(x, y), orientation })
  }
}

test "the walkable stretches hold exactly the squares that the rules allow" (
  seed: u32,
  height: u8,
  overhang: Overhang,
) {
  var roof = if each(false, true) { random_roof_on(crooked(seed), seed) } else { random_roof(seed) }
  (roof.pins, roof.hardware.overhang) = ([upright(Int(seed % 90), 20)], overhang)
  y = roof.bounds.bottom + Int(height) % roof.bounds.height()
  stretches = walkable_stretches(roof, roof.pins, y)
  for x in roof.bounds.left - 2..roof.bounds.right {
    square = roof.square_at(Point(x, y))
    expect stretches.any(it => it.from <= x and square.right <= it.to)
      == (roof.is_walkable(square) and not is_blocked(roof, roof.pins, square))
  }
}
