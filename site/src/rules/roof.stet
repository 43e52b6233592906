// One face together with the rules that apply to it, and where on it a panel or a person may be.
import ./arrangement { Arrangement }
import ./geometry { Point, Rect }
import ./marks { Mark, MarkKind }
import ./outline { Edge, EdgeKind, Outline, encloses }
import ./settings { Clearances, Hardware, Panel }

pub data Roof {
  edges: List<Edge>,
  bounds: Rect,
  marks: List<Mark>,
  pins: List<Panel>,
  remembered: Arrangement?,
  clearances: Clearances,
  hardware: Hardware,
}

pub fn Roof.bare(outline: Outline, clearances: Clearances, hardware: Hardware) -> Roof {
  Roof {
    edges: outline.edges(),
    bounds: outline.bounds(),
    marks: [],
    pins: [],
    remembered: none,
    clearances,
    hardware,
  }
}

// If no edge crosses a rectangle and its middle is on the roof, then all of it is.
pub fn Roof.keeps_setbacks(self, rect: Rect) -> Bool {
  @edges.all(edge => rect.is_clear_of(edge.segment, @clearances.from_edge(edge.kind)))
    and encloses(@edges, rect.center())
}

// Where no panel with rails at this rack's heights may be, for the sake of one part of a mark. Only
// shade may have a rail in it, but the rails' ends may pass above and below any mark.
pub fn Roof.zone_around(self, kind: MarkKind, part: Rect, rack: Rect) -> Rect {
  if kind == :shade { return part }
  area = part.grown(@clearances.around(kind))
  is_in_line = area.bottom < rack.bottom < area.top or area.bottom < rack.top < area.top
  @hardware.berth(area).joined(area.widened(if is_in_line { @hardware.overhang } else { 0 }))
}

pub fn Roof.keeps_clear_of(self, mark: Mark, panel: Panel) -> Bool {
  (rect, rack) = (@hardware.rect(panel), @hardware.rack(panel))
  mark.parts.all(part => not rect.overlaps(@zone_around(mark.kind, part, rack)))
}

// Whether a panel could go here, if it were the only one.
pub fn Roof.allows(self, panel: Panel) -> Bool {
  @keeps_setbacks(@hardware.footprint(panel))
    and @keeps_setbacks(@hardware.rack(panel))
    and @marks.all(mark => @keeps_clear_of(mark, panel))
}

// Clearances are for panels and rails. A person may walk right up to an edge or a chimney.
pub fn Roof.is_walkable(self, rect: Rect) -> Bool {
  claim if result {
    every edge in @edges { rect.is_clear_of(edge.segment, 0) }
  }

  claim every mark in @marks {
    if result and mark.kind is :vent | :chimney | :skylight {
      every part in mark.parts { not rect.overlaps(part) }
    }
  }

  @marks.all(mark => not mark.kind.is_solid or mark.parts.all(part => not rect.overlaps(part)))
    and encloses(@edges, rect.center())
    and @edges.all(edge => rect.is_clear_of(edge.segment, 0))
}

// A walkway is the track of a square that's as wide as the town requires. It's given by its stops,
// which are where that square's bottom left corner starts, turns and ends.
pub fn Roof.square_at(self, stop: Point) -> Rect {
  Rect(stop.x, stop.y, @clearances.walkway, @clearances.walkway)
}

// All that the square passes over between two stops.
pub fn Roof.leg(self, from: Point, to: Point) -> Rect { @square_at(from).joined(@square_at(to)) }

pub fn Roof.legs(self, stops: [Point]) -> List<Rect> {
  List.filled_by(max(stops.size - 1, 0), index => @leg(stops[index], stops[index + 1]))
}

// A walkway starts on the lowest level eave, or on any of them if several are as low.
pub fn Roof.is_at_eave(self, stop: Point) -> Bool {
  @has_walkway_width_of(:eave, stop) and not @has_eave_below(stop.y)
}

// It ends on the highest level ridge.
pub fn Roof.is_at_ridge(self, stop: Point) -> Bool {
  @has_walkway_width_of(:ridge, Point(stop.x, stop.y + @clearances.walkway))
    and not @has_ridge_above(stop.y + @clearances.walkway)
}

fn Roof.has_eave_below(self, y: Int) -> Bool {
  @edges.any(edge => edge.is_level(:eave) and edge.segment.from.y < y)
}

fn Roof.has_ridge_above(self, y: Int) -> Bool {
  @edges.any(edge => edge.is_level(:ridge) and edge.segment.from.y > y)
}

// This goes an inch at a time, since one eave may have been drawn as several edges.
fn Roof.has_walkway_width_of(self, kind: EdgeKind, start: Point) -> Bool {
  claim result
    == (every x in start.x..start.x + @clearances.walkway { @has_inch_of(kind, x, start.y) })

  for x in start.x..start.x + @clearances.walkway {
    if not @has_inch_of(kind, x, start.y) { return false }
  }

  true
}

// Whether a level edge of this kind runs from (x, y) to (x + 1, y).
pub fn Roof.has_inch_of(self, kind: EdgeKind, x: Int, y: Int) -> Bool {
  @edges.any(edge => {
    (from, to) = (edge.segment.from, edge.segment.to)
    edge.kind == kind and from.y == y and to.y == y and min(from.x, to.x) <= x < max(from.x, to.x)
  })
}
