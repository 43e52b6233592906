// Where along one row there's room for panels, or for the walkway.
import ../rules/geometry { Point, Rect, Segment }
import ../rules/outline { Edge, encloses }
import ../rules/roof { Roof }
import ../rules/settings { Orientation, Panel }

// If a stretch ends at a pinned panel of the same row, its panels can go on that panel's rails.
pub data Stretch { from: Int, to: Int, has_pin_before: Bool = false, has_pin_after: Bool = false }

pub fn Stretch.has_pin(self) -> Bool { @has_pin_before or @has_pin_after }

// The free stretches of the row whose bottom is at `y`, from left to right.
pub fn free_stretches(roof: Roof, orientation: Orientation, y: Int) -> List<Stretch> {
  panel = Panel { at: Point(0, y), orientation }
  between(roof, roof.hardware.rect(panel), blockages(roof, panel)).map(stretch => {
    before = Panel { at: Point(stretch.from - roof.hardware.pitch(orientation), y), orientation }
    after = Panel { at: Point(stretch.to + roof.hardware.gap, y), orientation }
    Stretch {
      ..stretch,
      has_pin_before: roof.pins.has(before),
      has_pin_after: roof.pins.has(after),
    }
  })
}

// The stretches along which the walkway's square can slide, with its bottom at `y`.
pub fn walkable_stretches(roof: Roof, panels: [Panel], y: Int) -> List<Stretch> {
  square = roof.square_at(Point(0, y))
  var found = roof.edges.filter_map(edge => edge_blockage(edge.segment, 0, square))
  for mark in roof.marks {
    if not mark.kind.is_solid { continue }
    for part in mark.parts { add_if_in_row(edit found, part, square) }
  }

  for panel in panels {
    add_if_in_row(edit found, roof.hardware.envelope(panel), square)
  }

  between(roof, square, found)
}

// The stretches of the face that the blockages leave, if they can hold the rectangle.
fn between(roof: Roof, rect: Rect, blocked: [(Int, Int)]) -> List<Stretch> {
  var free = List<Stretch>(), from = roof.bounds.left
  for (to, next_from) in blocked.sorted() {
    if to - from >= rect.width() and encloses(roof.edges, slid(rect, from).center()) {
      free.push(Stretch { from, to })
    }

    from = max(from, next_from)
  }

  free
}

// Where each thing that's in this panel's row begins and ends.
fn blockages(roof: Roof, panel: Panel) -> List<(Int, Int)> {
  (rect, footprint) = (roof.hardware.rect(panel), roof.hardware.footprint(panel))
  (rack, overhang) = (roof.hardware.rack(panel), roof.hardware.overhang)
  var found = roof.edges.filter_map(edge => setback_blockage(roof, edge, footprint))
  if overhang > 0 {
    for edge in roof.edges {
      (from, to) = setback_blockage(roof, edge, rack) else continue
      found.push((from - overhang, to + overhang))
    }
  }

  for mark in roof.marks {
    for part in mark.parts {
      add_if_in_row(edit found, roof.zone_around(mark.kind, part, rack), rect)
    }
  }

  for pin in roof.pins { add_if_in_row(edit found, roof.hardware.surround(pin), rect) }

  found
}

fn add_if_in_row(edit found: List<(Int, Int)>, zone: Rect, panel: Rect) {
  if zone.bottom < panel.top and panel.bottom < zone.top { found.push((zone.left, zone.right)) }
}

fn setback_blockage(roof: Roof, edge: Edge, panel: Rect) -> (Int, Int)? {
  edge_blockage(edge.segment, roof.clearances.from_edge(edge.kind), panel)
}

// An edge's setback is convex, so it blocks one piece of a row at most. This puts the panel where
// it's nearest to the edge, and then finds how far it has to slide each way to be clear.
fn edge_blockage(segment: Segment, setback: Size, panel: Rect) -> (Int, Int)? {
  nearest = x_nearest(segment, panel.center().y) - panel.width() / 2
  if slid(panel, nearest).is_clear_of(segment, setback) { return none }

  zone = Rect.between(segment.from, segment.to).grown(setback)
  left = first_clear(panel, segment, setback, nearest, zone.left - panel.width())
  (left + panel.width(), first_clear(panel, segment, setback, nearest, zone.right))
}

// Searches by halves between a position that's blocked and one that's clear.
fn first_clear(
  panel: Rect,
  segment: Segment,
  setback: Size,
  take blocked: Int,
  take clear: Int,
) -> Int {
  while (clear - blocked).abs() > 1 {
    middle = blocked + (clear - blocked) / 2
    if slid(panel, middle).is_clear_of(segment, setback) {
      clear = middle
    } else {
      blocked = middle
    }
  }

  clear
}

// Where the segment comes nearest to the height `y`.
fn x_nearest(segment: Segment, y: Int) -> Int {
  (from, to) = (segment.from, segment.to)
  if from.y == to.y { return from.x }
  height = y.clamp(min(from.y, to.y), max(from.y, to.y))
  from.x + (to.x - from.x) * (height - from.y) / (to.y - from.y)
}

fn slid(panel: Rect, x: Int) -> Rect { Rect(x, panel.bottom, panel.width(), panel.height()) }
