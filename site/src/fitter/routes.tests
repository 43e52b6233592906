import ../rules/helpers { gable, plain_roof, polygon, upright }
import ../rules/layout { Layout }
import ./random_roofs { random_roof }

test "on a bare roof it goes straight up" {
  roof = plain_roof(gable(200, 120))
  expect find_walkway(roof, []) == [Point(0, 0), Point(0, 84)]
  expect straight_walkways(roof).size == 165
}

test "it finds a gap that's exactly wide enough, and no narrower one" {
  gap = each(36, 35)
  roof = plain_roof(gable(200, 120), marks: [
    (:vent, Rect(0, 50, 77, 5)),
    (:vent, Rect(77 + gap, 50, 100, 5)),
  ])
  expect (find_walkway(roof, []) is not none) == (gap == 36)
  expect straight_walkways(roof).size == gap - 35
}

test "it bends where no straight way is left" {
  roof = plain_roof(gable(200, 200), marks: [
    (:vent, Rect(0, 50, 164, 5)), (:vent, Rect(36, 91, 164, 5)),
  ])
  expect straight_walkways(roof).is_empty()
  expect find_walkway(roof, []) == [Point(164, 0), Point(164, 55), Point(0, 55), Point(0, 164)]
}

test "it follows a painted walkway" {
  roof = plain_roof(gable(200, 120), marks: [(:walkway, Rect(101, 0, 36, 120))])
  expect find_walkway(roof, []) == [Point(101, 0), Point(101, 84)]
}

test "it goes round the panels that it should spare" {
  roof = plain_roof(gable(125, 120))
  expect find_walkway(roof, [], sparing: [upright(1, 0), upright(77, 0)])
    == [Point(41, 0), Point(41, 84)]
}

test "a face that comes to a point has no ridge to reach" {
  expect find_walkway(plain_roof(polygon([(0, 0), (300, 0), (150, 200)])), []) is none
}

// Slides the square an inch at a time, everywhere that it can go.
fn slow_reaches_ridge(roof: Roof) -> Bool {
  var waiting = List<Point>(), seen = Set<Point>()
  for edge in roof.edges {
    for x in roof.bounds.left..roof.bounds.right {
      if roof.is_at_eave(Point(x, edge.segment.from.y)) {
        waiting.push(Point(x, edge.segment.from.y))
      }
    }
  }

  while waiting.pop() is some(stop) {
    if seen.has(stop) or not roof.is_walkable(roof.square_at(stop)) { continue }
    if roof.is_at_ridge(stop) { return true }
    seen.add(stop)
    for step in [Point(0, -1), Point(1, 0), Point(-1, 0), Point(0, 1)] {
      waiting.push(stop.plus(step))
    }
  }

  false
}

test "on a roof with square corners, it finds a walkway whenever there is one" (
  seed: u32,
  extra: u8,
) {
  var roof = random_roof(seed, has_slants: false)
  roof.clearances.walkway += Int(extra) % 40
  expect (find_walkway(roof, []) is not none) == slow_reaches_ridge(roof)
}

test "every walkway that's found keeps the rules" (seed: u32) {
  roof = random_roof(seed)
  for stops in straight_walkways(roof) { expect Layout.checked(roof, [], stops) is not none }
  expect Layout.checked(roof, [], find_walkway(roof, []) else return) is not none
}
