import ./helpers { gable, no_clearances, plain_roof, polygon, sideways, upright }
import ./marks { MarkKind }

// No two are alike, so a clearance that's used in the wrong place shows.
const town = Clearances {
  eave: 1,
  ridge: 2,
  rake: 3,
  hip: 10,
  valley: 20,
  vent: 6,
  chimney: 7,
  skylight: 8,
}

test "each edge has its own setback, to the inch" {
  roof = Roof { ..plain_roof(gable(200, 100)), clearances: town }
  expect roof.allows(each(upright(3, 1), upright(157, 38), sideways(137, 58)))
  expect not roof.allows(each(upright(2, 1), upright(3, 0), upright(158, 38), upright(157, 39)))
}

test "hips and valleys have theirs too" {
  outline = polygon([(0, 0), (400, 0), (700, 400), (300, 400)])
  roof = Roof { ..plain_roof(outline), clearances: town }

  // Along a row, these slopes stretch a setback by 5/4.
  expect roof.allows(upright(103, 60)) and not roof.allows(upright(102, 60))
  expect roof.allows(upright(380, 60)) and not roof.allows(upright(381, 60))
}

test "a panel that's far off the roof isn't allowed" {
  expect not plain_roof(gable(200, 100)).allows(upright(each(-300, 300), 10))
}

test "each kind of mark has its own margin" {
  (kind, margin) =
    each((MarkKind.vent, 6), (:chimney, 7), (:skylight, 8), (:shade, 0), (:walkway, 0))
  roof = Roof {
    ..plain_roof(gable(200, 200), marks: [(kind, Rect(40, 40, 10, 10))]),
    clearances: town,
  }

  expect roof.allows(upright(50 + margin, 20)) and not roof.allows(upright(49 + margin, 20))
  expect roof.allows(upright(20, 50 + margin)) and not roof.allows(upright(20, 49 + margin))
}

fn overhanging(take roof: Roof, rows_share_rails: Bool = false) -> Roof {
  roof.hardware = Hardware { ..roof.hardware, overhang: 4, rows_share_rails }
  Roof { ..roof, clearances: town }
}

test "a rail's end keeps the setback from a rake, and needs no more room above or below" {
  roof = overhanging(plain_roof(gable(200, 100)), rows_share_rails: each(false, true))
  expect roof.allows(each(upright(7, 1), upright(153, 38)))
  expect not roof.allows(each(upright(6, 1), upright(154, 38)))
}

test "a shared rail that lies along the eave doesn't run on past the corner" {
  var roof = overhanging(plain_roof(gable(200, 60)), rows_share_rails: true)
  roof.clearances = no_clearances
  expect roof.allows(upright(156, 0)) and not roof.allows(upright(157, 0))
}

// The hip leans 9 inches between the panel's corner and the rail under it, which is room enough.
test "beside a hip, only a rail at the panel's corner needs more room" {
  outline = polygon([(0, 0), (400, 0), (700, 400), (300, 400)])
  (rows_share_rails, x) = each((false, 103), (true, 107))
  roof = overhanging(plain_roof(outline), rows_share_rails: rows_share_rails)
  expect roof.allows(upright(x, 60)) and not roof.allows(upright(x - 1, 60))
}

test "a rail's end may lie in shade, but not on any other mark or in its margin" {
  (kind, room) =
    each((MarkKind.vent, 10), (:chimney, 11), (:skylight, 12), (:shade, 0), (:walkway, 4))
  roof = overhanging(plain_roof(gable(200, 200), marks: [(kind, Rect(90, 40, 10, 10))]))
  expect roof.allows(upright(100 + room, 33)) and not roof.allows(upright(99 + room, 33))
  expect roof.allows(upright(50 - room, 33)) and not roof.allows(upright(51 - room, 33))
}

// The margin goes from 94 up to 116, and the rails are 12 and 48 inches above the panel's bottom.
test "a panel stands right against a margin that its rails' ends pass above or below" {
  roof = overhanging(plain_roof(gable(200, 200), marks: [(:vent, Rect(90, 100, 10, 10))]))
  expect roof.allows(upright(106, each(46, 68, 82, 104)))
  expect not roof.allows(upright(106, each(47, 67, 83, 103)))
}

test "only solid marks and the edges stop a walker" {
  kind = each(MarkKind.all)
  roof = Roof {
    ..plain_roof(gable(200, 100), marks: [(kind, Rect(36, 40, 10, 10))]),
    clearances: town,
  }

  expect roof.is_walkable(Rect(0, 0, 36, 100))
  expect not roof.is_walkable(Rect(-1, 0, 36, 100))
  expect roof.is_walkable(Rect(1, 0, 36, 100)) == (kind is :shade | :walkway)
}

test "a walkway meets the eave and the ridge across its whole width" {
  roof = plain_roof(polygon([(0, 0), (100, 0), (300, 0), (168, 100), (132, 100)]))
  expect roof.is_at_eave(Point(each(0, 90, 264), 0))
  expect not roof.is_at_eave(each(Point(-1, 0), Point(265, 0), Point(90, 1)))
  expect roof.is_at_ridge(Point(132, 64))
  expect not roof.is_at_ridge(each(Point(131, 64), Point(133, 64), Point(132, 63)))
}

test "a sloping edge that's called an eave or a ridge isn't compared with the level ones" {
  var outline = polygon([(0, -50), (100, 0), (200, 0), (200, 150), (100, 100), (0, 100)])
  outline.corners[0].kind = :eave
  outline.corners[3].kind = :ridge
  roof = plain_roof(outline)
  expect roof.is_at_eave(Point(100, 0)) and roof.is_at_ridge(Point(0, 64))
}
