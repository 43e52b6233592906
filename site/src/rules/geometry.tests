type Small = Int where -20 <= it <= 20
type Length = Int where 1 <= it <= 12

test "rectangles that only touch don't overlap" {
  square = Rect(0, 0, 10, 10)
  expect not square.overlaps(Rect(each(-10, 10), 0, 10, 10))
  expect not square.overlaps(Rect(0, each(-10, 10), 10, 10))
  expect square.overlaps(Rect(each(-9, 9), each(-9, 9), 10, 10))
}

test "the distance from a slanted edge is measured square to it" {
  hip = Segment { from: Point(0, 0), to: Point(300, 400) }

  // The corner at (100, 50) is (4 * 100 - 3 * 50) / 5 inches from the hip.
  panel = Rect(100, 10, 40, 40)
  expect panel.is_clear_of(hip, 50)
  expect not panel.is_clear_of(hip, 51)
}

test "with no clearance, an edge may touch but not cross" {
  panel = Rect(0, 0, 10, 10)
  expect panel.is_clear_of(Segment { from: Point(-5, 0), to: Point(20, 0) }, 0)
  expect panel.is_clear_of(Segment { from: Point(-5, 5), to: Point(5, 15) }, 0)
  expect not panel.is_clear_of(Segment { from: Point(-5, 4), to: Point(5, 14) }, 0)
  expect not panel.is_clear_of(Segment { from: Point(2, 2), to: Point(3, 3) }, 0)
}

// Walks along the segment in small steps, so the answer may be a few hundredths too large.
fn sampled_distance(rect: Rect, segment: Segment) -> F64 {
  var least = 1000.0
  for step in 0..=1000 {
    x = F64(segment.from.x) + F64((segment.to.x - segment.from.x) * step) / 1000.0
    y = F64(segment.from.y) + F64((segment.to.y - segment.from.y) * step) / 1000.0
    across = x - x.clamp(F64(rect.left), F64(rect.right))
    up = y - y.clamp(F64(rect.bottom), F64(rect.top))
    least = min(least, (across * across + up * up).sqrt())
  }

  least
}

test "clearance agrees with measuring" (
  from: (Small, Small),
  to: (Small, Small),
  width: Length,
  height: Length,
  distance: Length,
) {
  rect = Rect(0, 0, width, height)
  segment = Segment { from: Point(from.0, from.1), to: Point(to.0, to.1) }
  measured = sampled_distance(rect, segment)
  if rect.is_clear_of(segment, distance) {
    expect measured > F64(distance) - 0.000001
  } else {
    expect measured < F64(distance) + 0.03
  }
}
