// The outline of one roof face, and what each of its edges is.
import json { Json }
import ./geometry { Point, Rect, Segment }

// The fitter tries every inch, so a face has to be of a size that it can get through.
pub const max_width = 100 * 12
pub const max_height = 50 * 12
pub const max_corners = 24

// Everything that's drawn stays within this many inches of the origin.
const reach = 2400

pub table EdgeKind | label: Str {
  eave             | "Eave"
  ridge            | "Ridge"
  rake             | "Rake"
  hip              | "Hip"
  valley           | "Valley"
}

pub EdgeKind is Json

// `kind` is for the edge that starts at this corner. If it's none, the edge's direction decides.
pub data Corner is Json { at: Point, kind: EdgeKind? = none }
pub data Edge { segment: Segment, kind: EdgeKind }

pub fn Edge.is_level(self, kind: EdgeKind) -> Bool {
  @kind == kind and @segment.from.y == @segment.to.y
}

// The corners go counterclockwise.
pub data Outline is Json { corners: List<Corner> } where is_outline(corners)

pub fn Outline.through(corners: List<Corner>) -> Outline? {
  if is_outline(corners) { Outline { corners } } else { none }
}

pub fn is_in_reach(point: Point) -> Bool {
  -reach <= point.x <= reach and -reach <= point.y <= reach
}

pub fn Outline.bounds(self) -> Rect {
  claim is_bounded_by(@corners, result)

  bounds_of(@corners)
}

// The rectangle holds every corner, and has one on each of its sides.
pub spec fn is_bounded_by(corners: [Corner], bounds: Rect) -> Bool {
  (every corner in corners { bounds.holds(corner.at) })
    and (any corner in corners { corner.at.x == bounds.left })
    and (any corner in corners { corner.at.x == bounds.right })
    and (any corner in corners { corner.at.y == bounds.bottom })
    and (any corner in corners { corner.at.y == bounds.top })
}

pub fn Outline.square_feet(self) -> Int { (twice_area(@corners) + 144) / 288 }

pub fn Outline.edges(self) -> List<Edge> {
  claim are_edges_of(result, @corners)

  List.filled_by(@corners.size, index => {
    segment = side(@corners, index)
    Edge { segment, kind: @corners[index].kind else usual_kind(segment) }
  })
}

// One edge goes from each corner to the next, and the last goes back to the first.
pub spec fn are_edges_of(edges: [Edge], corners: [Corner]) -> Bool {
  edges.size == corners.size
    and (every i in 0..corners.size {
      is_edge_between(edges[i], corners[i], corners[if i == corners.size - 1 { 0 } else { i + 1 }])
    })
}

spec fn is_edge_between(edge: Edge, from: Corner, to: Corner) -> Bool {
  (right, up) = (to.at.x - from.at.x, to.at.y - from.at.y)
  is_slanted = 12 * right.abs() > up.abs() and 12 * up.abs() > right.abs()
  suits_its_slope = match edge.kind {
    :eave => -right <= 12 * up <= right
    :ridge => right <= 12 * up <= -right
    :rake => 12 * right.abs() <= up.abs()
    :valley => is_slanted and right > 0
    :hip => is_slanted and right < 0
  }

  edge.segment.from == from.at
    and edge.segment.to == to.at
    and (if from.kind is some(chosen) { edge.kind == chosen } else { suits_its_slope })
}

// A point is inside if a line from it to the right crosses the edges an odd number of times.
// inside_proof.stet proves that this finds the roof.
pub fn encloses(edges: [Edge], point: Point) -> Bool {
  claim result == (edges.count(edge => is_met_going_right(edge.segment, point)) % 2 == 1)

  edges.count(edge => passes_right_of(edge.segment, point)) % 2 == 1
}

pub spec fn is_met_going_right(segment: Segment, point: Point) -> Bool {
  (low, high) = if segment.from.y < segment.to.y {
    (segment.from, segment.to)
  } else {
    (segment.to, segment.from)
  }

  low.y <= point.y < high.y
    and low.x * (high.y - point.y) + high.x * (point.y - low.y) > point.x * (high.y - low.y)
}

fn passes_right_of(segment: Segment, point: Point) -> Bool {
  claim result == is_met_going_right(segment, point)

  if segment.from.y <= point.y < segment.to.y { return turn(segment, point) > 0 }
  segment.to.y <= point.y < segment.from.y and turn(segment, point) < 0
}

// Going counterclockwise, an edge that heads right has the roof above it. Measured roofs are seldom
// square, so an edge may be 1 in 12 out.
fn usual_kind(segment: Segment) -> EdgeKind {
  heading = segment.to.minus(segment.from)
  if 12 * heading.x.abs() <= heading.y.abs() { return :rake }
  if 12 * heading.y.abs() <= heading.x.abs() {
    return if heading.x > 0 { :eave } else { :ridge }
  }

  if heading.x > 0 { :valley } else { :hip }
}

fn is_outline(corners: [Corner]) -> Bool {
  if not (3 <= corners.size <= max_corners) { return false }
  if not corners.all(corner => is_in_reach(corner.at)) { return false }
  bounds = bounds_of(corners)
  bounds.width() <= max_width
    and bounds.height() <= max_height
    and twice_area(corners) > 0
    and not is_tangled(corners)
}

// Whether two sides cross, or a corner lies on a side that isn't one of its own.
fn is_tangled(corners: [Corner]) -> Bool {
  for i in 0..corners.size {
    for j in 0..corners.size {
      (a, b) = (side(corners, i), side(corners, j))
      if straddles(a, b) and straddles(b, a) { return true }
      if j != i and j != (i + 1) % corners.size and lies_on(b.from, a) { return true }
    }
  }

  false
}

fn straddles(a: Segment, b: Segment) -> Bool { turn(b, a.from) * turn(b, a.to) < 0 }

fn lies_on(point: Point, segment: Segment) -> Bool {
  turn(segment, point) == 0 and point.minus(segment.from).dot(point.minus(segment.to)) <= 0
}

// This is positive if the point is to the left of the segment, and negative if it's to the right.
fn turn(segment: Segment, point: Point) -> Int {
  (along, toward) = (segment.to.minus(segment.from), point.minus(segment.from))
  along.x * toward.y - along.y * toward.x
}

fn side(corners: [Corner], index: Int) -> Segment {
  Segment { from: corners[index].at, to: corners[(index + 1) % corners.size].at }
}

fn twice_area(corners: [Corner]) -> Int {
  List.filled_by(corners.size, index => turn(side(corners, index), Point(0, 0))).sum()
}

fn bounds_of(corners: [Corner]) -> Rect {
  claim is_bounded_by(corners, result)

  var bounds = Rect.between(corners[0].at, corners[0].at)
  for corner in corners { bounds = bounds.joined(Rect.between(corner.at, corner.at)) }
  bounds
}
