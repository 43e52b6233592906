import random
import ../rules/helpers { corners_at, gable, plain_roof, polygon, upright }
import ../rules/layout { Layout }
import ../rules/outline { Corner, EdgeKind, Outline }
import ./random_roofs { random_roof, random_roof_on }

test "on a bare roof it goes straight up" {
  roof = plain_roof(gable(200, 120))
  expect find_walkway(roof, []) == [Point(0, 0), Point(0, 84)]
  expect straight_walkways(roof).size == 165
}

test "it finds a gap that's exactly wide enough, and no narrower one" {
  gap = each(36, 35)
  roof = plain_roof(gable(200, 120), marks: [
    (:vent, Rect(0, 50, 77, 5)),
    (:vent, Rect(77 + gap, 50, 100, 5)),
  ])
  expect (find_walkway(roof, []) is not none) == (gap == 36)
  expect straight_walkways(roof).size == gap - 35
}

test "it bends where no straight way is left" {
  roof = plain_roof(gable(200, 200), marks: [
    (:vent, Rect(0, 50, 164, 5)), (:vent, Rect(36, 91, 164, 5)),
  ])
  expect straight_walkways(roof).is_empty()
  expect find_walkway(roof, []) == [Point(164, 0), Point(164, 55), Point(0, 55), Point(0, 164)]
}

test "it follows a painted walkway" {
  roof = plain_roof(gable(200, 120), marks: [(:walkway, Rect(101, 0, 36, 120))])
  expect find_walkway(roof, []) == [Point(101, 0), Point(101, 84)]
}

test "it goes round the panels that it should spare" {
  roof = plain_roof(gable(125, 120))
  expect find_walkway(roof, [], sparing: [upright(1, 0), upright(77, 0)])
    == [Point(41, 0), Point(41, 84)]
}

test "a face that comes to a point has no ridge to reach" {
  expect find_walkway(plain_roof(polygon([(0, 0), (300, 0), (150, 200)])), []) is none
}

fn level_heights(roof: Roof, kind: EdgeKind) -> List<Int> {
  roof.edges
    .filter(edge => edge.kind == kind and edge.segment.from.y == edge.segment.to.y)
    .map(edge => edge.segment.from.y)
}

fn lies_along(roof: Roof, kind: EdgeKind, x: Int, y: Int) -> Bool {
  List.filled_by(roof.clearances.walkway, inch => x + inch).all(it => roof.has_inch_of(kind, it, y))
}

// Slides the square an inch at a time from the lowest eave, everywhere that it can go.
fn slow_reaches_ridge(roof: Roof) -> Bool {
  bottom = level_heights(roof, :eave).min() else return false
  top = level_heights(roof, :ridge).max() else return false
  var waiting = List<Point>(), seen = Set<Point>()
  for x in roof.bounds.left..roof.bounds.right {
    if lies_along(roof, :eave, x, bottom) { waiting.push(Point(x, bottom)) }
  }

  while waiting.pop() is some(stop) {
    if seen.has(stop) or not roof.is_walkable(roof.square_at(stop)) { continue }
    if stop.y + roof.clearances.walkway == top and lies_along(roof, :ridge, stop.x, top) {
      return true
    }

    seen.add(stop)
    for step in [Point(0, -1), Point(1, 0), Point(-1, 0), Point(0, 1)] {
      waiting.push(stop.plus(step))
    }
  }

  false
}

test "on a roof with square corners, it finds a walkway whenever there is one" (
  seed: u32,
  extra: u8,
) {
  var roof = random_roof(seed, has_slants: false)
  roof.clearances.walkway += Int(extra) % 40
  expect (find_walkway(roof, []) is not none) == slow_reaches_ridge(roof)
}

// Three bays side by side, each with its own bottom and top, and now and then an edge of any kind.
fn stepped(seed: u32) -> Outline {
  var dice = random.new(seed), corners = List<Corner>()
  sides = [0, 10 + dice.below(50), 70 + dice.below(50), 130]
  for bay in 0..3 {
    y = 15 * dice.below(3)
    corners.extend(corners_at([(sides[bay], y), (sides[bay + 1], y)]))
  }

  for bay in reverse 0..3 {
    y = 60 + 15 * dice.below(3)
    corners.extend(corners_at([(sides[bay + 1], y), (sides[bay], y)]))
  }

  var distinct = List<Corner>()
  for corner in corners {
    if distinct.last()?.at != corner.at {
      distinct.push(Corner { ..corner, kind: EdgeKind.all.get(dice.below(25)) })
    }
  }

  Outline { corners: distinct }
}

test "with steps in the eave and the ridge, it finds a way just when the outermost are joined" (
  seed: u32,
) {
  set_time_limit(120s)
  roof = random_roof_on(stepped(seed), seed)
  expect (find_walkway(roof, []) is not none) == slow_reaches_ridge(roof)
}

test "every walkway that's found keeps the rules" (seed: u32) {
  roof = random_roof(seed)
  for stops in straight_walkways(roof) { expect Layout.checked(roof, [], stops) is not none }
  expect Layout.checked(roof, [], find_walkway(roof, []) else return) is not none
}
