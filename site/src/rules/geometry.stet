// Shapes on a roof face. Every length is in whole inches, measured along the slope. x runs to the
// right and y runs up the roof, toward the ridge.
import json { Json }

pub data Point is Json { x: Int, y: Int }
pub data Segment { from: Point, to: Point }
pub data Rect is Json { left: Int, bottom: Int, right: Int, top: Int }

pub fn Point.new(x: Int, y: Int) -> Point { Point { x, y } }
pub fn Point.plus(self, other: Point) -> Point { Point(@x + other.x, @y + other.y) }
pub fn Point.minus(self, other: Point) -> Point { Point(@x - other.x, @y - other.y) }
pub fn Point.dot(self, other: Point) -> Int { @x * other.x + @y * other.y }

// The nearest point on a grid.
pub fn Point.snapped(self, step: Int) -> Point {
  Point((@x + step / 2).floor_div(step) * step, (@y + step / 2).floor_div(step) * step)
}

pub fn Rect.new(left: Int, bottom: Int, width: Int, height: Int) -> Rect {
  Rect { left, bottom, right: left + width, top: bottom + height }
}

pub fn Rect.between(a: Point, b: Point) -> Rect {
  Rect { left: min(a.x, b.x), bottom: min(a.y, b.y), right: max(a.x, b.x), top: max(a.y, b.y) }
}

pub fn Rect.width(self) -> Int { @right - @left }
pub fn Rect.height(self) -> Int { @top - @bottom }
pub fn Rect.center(self) -> Point { Point(@left + @width() / 2, @bottom + @height() / 2) }

pub fn Rect.grown(self, margin: Int) -> Rect {
  Rect {
    left: @left - margin,
    bottom: @bottom - margin,
    right: @right + margin,
    top: @top + margin,
  }
}

pub fn Rect.widened(self, margin: Int) -> Rect {
  Rect { ..self, left: @left - margin, right: @right + margin }
}

pub fn Rect.moved(self, offset: Point) -> Rect {
  Rect(@left + offset.x, @bottom + offset.y, @width(), @height())
}

pub fn Rect.holds(self, point: Point) -> Bool {
  @left <= point.x <= @right and @bottom <= point.y <= @top
}

// The smallest rectangle that holds both.
pub fn Rect.joined(self, other: Rect) -> Rect {
  Rect {
    left: min(@left, other.left),
    bottom: min(@bottom, other.bottom),
    right: max(@right, other.right),
    top: max(@top, other.top),
  }
}

// Rectangles that only touch don't overlap.
pub fn Rect.overlaps(self, other: Rect) -> Bool {
  @left < other.right and other.left < @right and @bottom < other.top and other.bottom < @top
}

pub fn Rect.shared_area(self, other: Rect) -> Int {
  across = min(@right, other.right) - max(@left, other.left)
  up = min(@top, other.top) - max(@bottom, other.bottom)
  max(across, 0) * max(up, 0)
}

pub fn Rect.nearest_to(self, point: Point) -> Point {
  Point(max(@left, min(point.x, @right)), max(@bottom, min(point.y, @top)))
}

// The shortest step from a point to this rectangle.
fn Rect.step_from(self, point: Point) -> Point { @nearest_to(point).minus(point) }

// Whether the whole rectangle is at least `distance` further in this direction than the point is.
pub fn Rect.is_beyond(self, point: Point, direction: Point, distance: Int) -> Bool {
  nearest = Point(
    if direction.x > 0 { @left } else { @right },
    if direction.y > 0 { @bottom } else { @top },
  )

  // The gap is scaled by the direction's length. Comparing squares keeps the test exact.
  gap = nearest.minus(point).dot(direction)
  gap >= 0 and gap * gap >= distance * distance * direction.dot(direction)
}

// Whether a straight strip, `distance` wide, could lie between the two, across this direction.
pub fn Rect.is_parted_from(self, segment: Segment, direction: Point, distance: Int) -> Bool {
  (direction.x != 0 or direction.y != 0)
    and @is_beyond(segment.from, direction, distance)
    and @is_beyond(segment.to, direction, distance)
}

// A direction in which the two are parted, if there is one.
pub fn Rect.parting_from(self, segment: Segment, distance: Size) -> Point? {
  claim if result is some(direction) { @is_parted_from(segment, direction, distance) }

  // Nearly always, the rectangle is well to one side.
  if @bottom - max(segment.from.y, segment.to.y) >= distance { return Point(0, 1) }
  if min(segment.from.y, segment.to.y) - @top >= distance { return Point(0, -1) }
  if @left - max(segment.from.x, segment.to.x) >= distance { return Point(1, 0) }
  if min(segment.from.x, segment.to.x) - @right >= distance { return Point(-1, 0) }

  // Otherwise the shortest way between them is square to the segment, or from one of its ends.
  along = segment.to.minus(segment.from)
  directions = [
    Point(-along.y, along.x), Point(along.y, -along.x),
    @step_from(segment.from), @step_from(segment.to),
  ]

  for direction in directions {
    if @is_parted_from(segment, direction, distance) { return direction }
  }

  none
}

// Whether the segment stays out of the rectangle, and at least `distance` away from it.
pub fn Rect.is_clear_of(self, segment: Segment, distance: Size) -> Bool {
  @parting_from(segment, distance) is not none
}
