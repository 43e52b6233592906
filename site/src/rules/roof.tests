import ./helpers { gable, plain_roof, polygon, sideways, upright }
import ./marks { MarkKind }

// No two are alike, so a clearance that's used in the wrong place shows.
const town = Clearances {
  eave: 1,
  ridge: 2,
  rake: 3,
  hip: 10,
  valley: 20,
  vent: 6,
  chimney: 7,
  skylight: 8,
}

test "each edge has its own setback, to the inch" {
  roof = Roof { ..plain_roof(gable(200, 100)), clearances: town }
  expect roof.allows(each(upright(3, 1), upright(157, 38), sideways(137, 58)))
  expect not roof.allows(each(upright(2, 1), upright(3, 0), upright(158, 38), upright(157, 39)))
}

test "hips and valleys have theirs too" {
  outline = polygon([(0, 0), (400, 0), (700, 400), (300, 400)])
  roof = Roof { ..plain_roof(outline), clearances: town }

  // Along a row, these slopes stretch a setback by 5/4.
  expect roof.allows(upright(103, 60)) and not roof.allows(upright(102, 60))
  expect roof.allows(upright(380, 60)) and not roof.allows(upright(381, 60))
}

test "a panel that's far off the roof isn't allowed" {
  expect not plain_roof(gable(200, 100)).allows(upright(each(-300, 300), 10))
}

test "each kind of mark has its own margin" {
  (kind, margin) =
    each((MarkKind.vent, 6), (:chimney, 7), (:skylight, 8), (:shade, 0), (:walkway, 0))
  roof = Roof {
    ..plain_roof(gable(200, 200), marks: [(kind, Rect(40, 40, 10, 10))]),
    clearances: town,
  }

  expect roof.allows(upright(50 + margin, 20)) and not roof.allows(upright(49 + margin, 20))
  expect roof.allows(upright(20, 50 + margin)) and not roof.allows(upright(20, 49 + margin))
}

test "only solid marks and the edges stop a walker" {
  kind = each(MarkKind.all)
  roof = Roof {
    ..plain_roof(gable(200, 100), marks: [(kind, Rect(36, 40, 10, 10))]),
    clearances: town,
  }

  expect roof.is_walkable(Rect(0, 0, 36, 100))
  expect not roof.is_walkable(Rect(-1, 0, 36, 100))
  expect roof.is_walkable(Rect(1, 0, 36, 100)) == (kind is :shade | :walkway)
}

test "a walkway meets the eave and the ridge across its whole width" {
  roof = plain_roof(polygon([(0, 0), (100, 0), (300, 0), (168, 100), (132, 100)]))
  expect roof.is_at_eave(Point(each(0, 90, 264), 0))
  expect not roof.is_at_eave(each(Point(-1, 0), Point(265, 0), Point(90, 1)))
  expect roof.is_at_ridge(Point(132, 64))
  expect not roof.is_at_ridge(each(Point(131, 64), Point(133, 64), Point(132, 63)))
}

test "a sloping edge that's called an eave or a ridge isn't compared with the level ones" {
  var outline = polygon([(0, -50), (100, 0), (200, 0), (200, 150), (100, 100), (0, 100)])
  outline.corners[0].kind = :eave
  outline.corners[3].kind = :ridge
  roof = plain_roof(outline)
  expect roof.is_at_eave(Point(100, 0)) and roof.is_at_ridge(Point(0, 64))
}
