// Proves that `Rect.is_clear_of` means what a tape measure would say.
import ./geometry { Point, Rect, Segment }

// One point of a rectangle, and one of a segment. To reach the points between whole inches, all
// lengths are multiplied by `scale`. The first point is (x, y), and the second is `along` parts in
// `scale` of the way along the segment.
pub data Pair { scale: Int, x: Int, y: Int, along: Int } where 0 <= along <= scale

spec fn is_in(pair: Pair, rect: Rect) -> Bool {
  rect.left * pair.scale <= pair.x <= rect.right * pair.scale
    and rect.bottom * pair.scale <= pair.y <= rect.top * pair.scale
}

spec fn is_on_border(pair: Pair, rect: Rect) -> Bool {
  pair.x == rect.left * pair.scale
    or pair.x == rect.right * pair.scale
    or pair.y == rect.bottom * pair.scale
    or pair.y == rect.top * pair.scale
}

spec fn across(pair: Pair, segment: Segment) -> Int {
  pair.x - segment.from.x * (pair.scale - pair.along) - segment.to.x * pair.along
}

spec fn up(pair: Pair, segment: Segment) -> Int {
  pair.y - segment.from.y * (pair.scale - pair.along) - segment.to.y * pair.along
}

spec fn square(n: Int) -> Int { n * n }

// No two points are nearer than the distance. Even at no distance, they meet only on the border.
pub proof fn clear_means_far(rect: Rect, segment: Segment, distance: Size, pair: Pair) {
  require rect.is_clear_of(segment, distance) and is_in(pair, rect)
  claim square(across(pair, segment)) + square(up(pair, segment)) >= square(distance * pair.scale)
  claim if across(pair, segment) == 0 and up(pair, segment) == 0 { is_on_border(pair, rect) }

  direction = rect.parting_from(segment, distance) else return
  beyond_means_gap(rect, segment.from, direction, distance)
  beyond_means_gap(rect, segment.to, direction, distance)
  gap = min(gap_from(rect, segment.from, direction), gap_from(rect, segment.to, direction))
  spans_gap(rect, segment, direction, gap, pair)
  long_enough(across(pair, segment), up(pair, segment), direction, gap, distance, pair.scale)
}

pub spec fn gap_from(rect: Rect, point: Point, direction: Point) -> Int {
  x = if direction.x > 0 { rect.left } else { rect.right }
  y = if direction.y > 0 { rect.bottom } else { rect.top }
  (x - point.x) * direction.x + (y - point.y) * direction.y
}

proof fn beyond_means_gap(rect: Rect, point: Point, direction: Point, distance: Int) {
  spec gap = gap_from(rect, point, direction)

  require rect.is_beyond(point, direction, distance)

  claim gap >= 0 and square(gap) >= square(distance) * (square(direction.x) + square(direction.y))
}

// A gap that both ends of the segment keep is kept by every point between them.
proof fn spans_gap(rect: Rect, segment: Segment, direction: Point, gap: Int, pair: Pair) {
  require is_in(pair, rect) and (direction.x != 0 or direction.y != 0)
  require gap <= gap_from(rect, segment.from, direction)
  require gap <= gap_from(rect, segment.to, direction)

  spec spanned = across(pair, segment) * direction.x + up(pair, segment) * direction.y
  claim spanned >= gap * pair.scale
  claim spanned > gap * pair.scale or is_on_border(pair, rect)

  mul_monotonic(gap, gap_from(rect, segment.from, direction), pair.scale - pair.along)
  mul_monotonic(gap, gap_from(rect, segment.to, direction), pair.along)
}

// A step (x, y) is at least as long as the gap that it spans. This is the Cauchy-Schwarz
// inequality.
proof fn long_enough(x: Int, y: Int, direction: Point, gap: Int, distance: Int, scale: Int) {
  spec norm = square(direction.x) + square(direction.y)
  spec spanned = x * direction.x + y * direction.y

  require norm > 0 and gap >= 0 and scale >= 0
  require square(gap) >= square(distance) * norm and spanned >= gap * scale

  claim square(x) + square(y) >= square(distance * scale)

  prove (square(x) + square(y)) * norm
    == square(spanned) + square(x * direction.y - y * direction.x)
  mul_monotonic(gap * scale, spanned, spanned + gap * scale)
  prove square(spanned) >= square(gap * scale)

  // The gap is still wide enough once both it and the distance are scaled.
  mul_monotonic(square(distance) * norm, square(gap), square(scale))
  prove square(gap * scale) >= square(distance * scale) * norm
}
