// Proves that a rectangle whose middle `encloses` finds, and which no edge crosses, is wholly on
// the face that was drawn. `encloses` looks to the right from one point. What's proved looks
// straight down from every point, and goes by the corners, so it shares no code with it.
import ./distance_proof { gap_from }
import ./geometry { Point, Rect, Segment }
import ./outline { Corner, Edge, are_edges_of, encloses, is_met_going_right }

// The point (x / scale, y / scale), which may be between whole inches.
pub data Spot { scale: Int, x: Int, y: Int } where scale > 0

pub spec fn is_inside(spot: Spot, rect: Rect) -> Bool {
  rect.left * spot.scale < spot.x < rect.right * spot.scale
    and rect.bottom * spot.scale < spot.y < rect.top * spot.scale
}

// Going straight down from the face, you cross its outline an odd number of times. From outside it,
// or from a notch, you cross it an even number of times or never.
pub spec fn is_on_face(spot: Spot, corners: [Corner]) -> Bool {
  sides_below(spot, corners, corners.size) % 2 == 1
}

// How many of the first `count` sides pass below the spot.
spec fn sides_below(spot: Spot, corners: [Corner], count: Int) -> Int {
  require 0 <= count <= corners.size

  if count == 0 { return 0 }
  sides_below(spot, corners, count - 1)
    + Int(passes_below(corners[count - 1].at, corner_after(corners, count), spot))
}

// Where you are after walking along `count` sides.
spec fn corner_after(corners: [Corner], count: Int) -> Point {
  require corners.size > 0 and 0 <= count <= corners.size

  corners[if count == corners.size { 0 } else { count }].at
}

spec fn passes_below(from: Point, to: Point, spot: Spot) -> Bool {
  (left, right) = if from.x < to.x { (from, to) } else { (to, from) }
  (before, after) = (spot.x - left.x * spot.scale, right.x * spot.scale - spot.x)
  before >= 0 and after > 0 and left.y * after + right.y * before < spot.y * (right.x - left.x)
}

pub proof fn is_wholly_on_face(corners: [Corner], edges: [Edge], rect: Rect, spot: Spot) {
  require are_edges_of(edges, corners) and is_inside(spot, rect)
  require rect.right - rect.left >= 2 and rect.top - rect.bottom >= 2
  require encloses(edges, rect.center())
  require every edge in edges { is_kept_out(edge.segment, rect) }

  claim is_on_face(spot, corners)

  crossings_keep_step(corners, edges, rect, rect.center(), spot, edges.size)
}

// There's a direction in which all of the rectangle is at least as far as all of the segment.
pub spec fn is_kept_out(segment: Segment, rect: Rect) -> Bool {
  any direction: Point { keeps_out(direction, segment, rect) }
}

spec fn keeps_out(direction: Point, segment: Segment, rect: Rect) -> Bool {
  (direction.x != 0 or direction.y != 0)
    and gap_from(rect, segment.from, direction) >= 0
    and gap_from(rect, segment.to, direction) >= 0
}

pub proof fn clear_means_kept_out(rect: Rect, segment: Segment, distance: Size) {
  require rect.is_clear_of(segment, distance)
  claim is_kept_out(segment, rect)
}

// The line to the right of `middle` and the line below the spot fence off a quarter of the plane.
spec fn is_fenced(point: Point, middle: Point, spot: Spot) -> Bool {
  point.x * spot.scale > spot.x and point.y <= middle.y
}

// A walk along the outline crosses the fence an odd number of times just if it changes sides. Once
// it's back at its start, then, the two lines' crossings are both odd or both even.
proof fn crossings_keep_step(
  corners: [Corner],
  edges: [Edge],
  rect: Rect,
  middle: Point,
  spot: Spot,
  count: Int,
) {
  require are_edges_of(edges, corners) and corners.size > 0 and 0 <= count <= edges.size
  require is_inside(spot, rect)
  require rect.left < middle.x < rect.right and rect.bottom < middle.y < rect.top
  require every edge in edges { is_kept_out(edge.segment, rect) }

  spec to_the_right = edges[..count].count(edge => is_met_going_right(edge.segment, middle))
  claim ((to_the_right + sides_below(spot, corners, count)) % 2 == 0)
    == (is_fenced(corners[0].at, middle, spot)
      == is_fenced(corner_after(corners, count), middle, spot))

  if count == 0 { return }
  crossings_keep_step(corners, edges, rect, middle, spot, count - 1)
  segment = edges[count - 1].segment
  prove every direction: Point {
    if keeps_out(direction, segment, rect) { crosses_to_change_sides(segment, middle, spot) }
  } by {
    one_side(segment, direction, rect, middle, spot)
  }

  prove crosses_to_change_sides(segment, middle, spot)
}

spec fn crosses_to_change_sides(segment: Segment, middle: Point, spot: Spot) -> Bool {
  opaque

  (is_met_going_right(segment, middle) != passes_below(segment.from, segment.to, spot))
    == (is_fenced(segment.from, middle, spot) != is_fenced(segment.to, middle, spot))
}

proof fn one_side(segment: Segment, direction: Point, rect: Rect, middle: Point, spot: Spot) {
  require keeps_out(direction, segment, rect) and is_inside(spot, rect)
  require rect.left < middle.x < rect.right and rect.bottom < middle.y < rect.top

  claim crosses_to_change_sides(segment, middle, spot)

  met_going_right(segment, direction, rect, middle)
  met_going_down(segment, direction, rect, spot)
  avoids_a_quarter(segment.from, direction, rect, middle, spot)
  avoids_a_quarter(segment.to, direction, rect, middle, spot)
}

// A side that passes the rectangle's height does so on the side that the direction comes from.
proof fn met_going_right(segment: Segment, direction: Point, rect: Rect, middle: Point) {
  require keeps_out(direction, segment, rect)
  require rect.left < middle.x < rect.right and rect.bottom < middle.y < rect.top

  spec passes = (segment.from.y <= middle.y) != (segment.to.y <= middle.y)
  claim is_met_going_right(segment, middle) == (passes and direction.x < 0)

  (low, high) = if segment.from.y < segment.to.y {
    (segment.from, segment.to)
  } else {
    (segment.to, segment.from)
  }

  // Seen from the middle, both ends are on the side that the direction comes from.
  is_behind(low, direction, rect, middle.x, middle.y, 1)
  is_behind(high, direction, rect, middle.x, middle.y, 1)
  if passes {
    // So the place where it passes is on that side too.
    crosses_behind(
      low.x - middle.x,
      low.y - middle.y,
      high.x - middle.x,
      high.y - middle.y,
      direction.x,
      direction.y,
    )
  }
}

proof fn met_going_down(segment: Segment, direction: Point, rect: Rect, spot: Spot) {
  require keeps_out(direction, segment, rect) and is_inside(spot, rect)

  spec passes = (segment.from.x * spot.scale <= spot.x) != (segment.to.x * spot.scale <= spot.x)
  claim passes_below(segment.from, segment.to, spot) == (passes and direction.y > 0)

  (left, right) = if segment.from.x < segment.to.x {
    (segment.from, segment.to)
  } else {
    (segment.to, segment.from)
  }

  (x, y, scale) = (spot.x, spot.y, spot.scale)
  is_behind(left, direction, rect, x, y, scale)
  is_behind(right, direction, rect, x, y, scale)
  if passes {
    // The same holds here, with x and y swapped.
    crosses_behind(
      left.y * scale - y,
      left.x * scale - x,
      right.y * scale - y,
      right.x * scale - x,
      direction.y,
      direction.x,
    )
  }
}

// A corner isn't in the quarter of the plane that the direction points into.
proof fn avoids_a_quarter(point: Point, direction: Point, rect: Rect, middle: Point, spot: Spot) {
  require (direction.x != 0 or direction.y != 0) and gap_from(rect, point, direction) >= 0
  require is_inside(spot, rect) and rect.bottom < middle.y < rect.top

  spec (is_right, is_up) = (point.x * spot.scale > spot.x, point.y > middle.y)
  claim (direction.x != 0 and is_right == (direction.x < 0))
    or (direction.y != 0 and is_up == (direction.y < 0))
}

proof fn is_behind(point: Point, direction: Point, rect: Rect, x: Int, y: Int, scale: Int) {
  require (direction.x != 0 or direction.y != 0) and gap_from(rect, point, direction) >= 0
  require scale > 0 and rect.left * scale < x < rect.right * scale
  require rect.bottom * scale < y < rect.top * scale

  claim (point.x * scale - x) * direction.x + (point.y * scale - y) * direction.y < 0

  // The rectangle's nearest corner is no further back than the point, and (x, y) is beyond it.
  mul_monotonic(0, gap_from(rect, point, direction), scale)
}

// If (u1, v1) and (u2, v2) are both behind the origin in the direction (du, dv), then so is the
// place where the line between them crosses v = 0.
proof fn crosses_behind(u1: Int, v1: Int, u2: Int, v2: Int, du: Int, dv: Int) {
  require u1 * du + v1 * dv < 0 and u2 * du + v2 * dv < 0 and v1 <= 0 < v2
  claim (u1 * v2 - u2 * v1 > 0) == (du < 0) and (u1 * v2 - u2 * v1 < 0) == (du > 0)
}
