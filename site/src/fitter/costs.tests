import ../rules/geometry { Rect }
import ../rules/helpers { gable, plain_roof, upright }
import ../rules/marks { MarkKind }

test "a mark costs the panels that would be gained without it" {
  marks = [
    (MarkKind.shade, Rect(36, 60, 120, 60)),
    (MarkKind.vent, Rect(200, 10, 4, 4)),
    (MarkKind.vent, Rect(300, 10, 4, 4)),
  ]
  roof = plain_roof(gable(236, 120), marks: marks)
  now = fit(roof, :upright)
  expect now.panel_count() == 6
  expect roof.marks.map(mark => cost_of(roof, :upright, now, mark.name()).panels) == [3, 1, 0]
}

// The walkway covers the shade, and the pin costs one panel by straddling two rows.
test "a mark isn't blamed for the room that a pin takes" {
  roof = Roof {
    ..plain_roof(gable(236, 120), marks: [(:shade, Rect(0, 10, 4, 4))]),
    pins: [upright(116, 30)],
  }

  expect cost_of(roof, :upright, fit(roof, :upright), "Shade 1").panels == 0
}

test "a mark that blocks the walkway costs the whole face" {
  roof = plain_roof(gable(236, 120), marks: [(:chimney, Rect(10, 50, 220, 10))])
  cost = cost_of(roof, :upright, fit(roof, :upright), "Chimney 1")
  expect cost == Cost { name: "Chimney 1", panels: 10, opens_the_face: true }
}
