// Shade is painted with a round brush, and kept as level strips on a six-inch grid.
import ../rules/geometry { Point, Rect }

pub const cell = 6

// How many cells each of the brush's strips reaches to either side.
const brush = [2, 3, 3, 3, 3, 2]

// What the brush covers on its way from one point to another.
pub fn stroke(from: Point, to: Point) -> List<Rect> {
  way = to.minus(from)
  steps = max(way.x.abs(), way.y.abs()) / cell + 1
  dabs = List.filled_by(
    steps + 1,
    step => dab(from.plus(Point(way.x * step / steps, way.y * step / steps))),
  )
  merged(dabs.flatten())
}

fn dab(at: Point) -> List<Rect> {
  center = at.snapped(cell)
  List.filled_by(brush.size, row => {
    Rect(
      center.x - brush[row] * cell,
      center.y + (row - brush.size / 2) * cell,
      2 * brush[row] * cell,
      cell,
    )
  })
}

// The same area in as few strips as will do.
pub fn merged(strips: [Rect]) -> List<Rect> {
  var fewer = List<Rect>()
  for strip in strips.sorted_by(it => (it.bottom, it.top, it.left)) {
    if edit fewer.last() is some(last)
        and last.bottom == strip.bottom
        and last.top == strip.top
        and strip.left <= last.right {
      last.right = max(last.right, strip.right)
    } else {
      fewer.push(strip)
    }
  }

  fewer
}

pub fn rubbed_out(take strips: List<Rect>, erased: [Rect]) -> List<Rect> {
  for hole in erased { strips = strips.flat_map(strip => beside(strip, hole)) }
  strips
}

fn beside(strip: Rect, hole: Rect) -> List<Rect> {
  if not strip.overlaps(hole) { return [strip] }
  [Rect { ..strip, right: hole.left }, Rect { ..strip, left: hole.right }].filter(
    rest => rest.width() > 0
  )
}
