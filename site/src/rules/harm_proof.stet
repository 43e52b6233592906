// What must never happen to an inspector or a firefighter, said without the rules' own helpers.
import ./geometry { Rect }
import ./layout { Layout }
import ./marks { Mark }
import ./outline { Edge, EdgeKind }
import ./rail_rules { is_needed, rail_heights }
import ./rails { Rail, rails_of }
import ./roof { Roof }
import ./settings { Panel }

// Whether the panel covers the square inch whose bottom left corner is (x, y).
spec fn covers(roof: Roof, panel: Panel, x: Int, y: Int) -> Bool {
  (right, up) = (x - panel.at.x, y - panel.at.y)
  match panel.orientation {
    :upright => 0 <= right < roof.hardware.width and 0 <= up < roof.hardware.length
    :sideways => 0 <= right < roof.hardware.length and 0 <= up < roof.hardware.width
  }
}

pub proof fn no_inch_is_under_two_panels(layout: Layout, i: Size, j: Size, x: Int, y: Int) {
  require i < j < layout.panels.size
  claim not (covers(layout.roof, layout.panels[i], x, y)
    and covers(layout.roof, layout.panels[j], x, y))
}

// The sheet says that the panels are this far apart, and the clamps between them need the room.
pub proof fn no_panel_is_in_anothers_gap(layout: Layout, i: Size, j: Size, x: Int, y: Int) {
  require i != j and i < layout.panels.size and j < layout.panels.size
  require covers(layout.roof, layout.panels[i], x, y)

  spec gap = layout.roof.hardware.gap
  claim every near_x in x - gap..=x + gap {
    every near_y in y - gap..=y + gap { not covers(layout.roof, layout.panels[j], near_x, near_y) }
  }
}

pub proof fn no_panel_is_in_a_margin(layout: Layout, panel: Panel, mark: Mark, x: Int, y: Int) {
  require layout.panels.has(panel) and layout.roof.marks.has(mark)
  require covers(layout.roof, panel, x, y)

  claim every part in mark.parts { not is_within(layout.roof, mark, part, x, y) }
}

// A rail at height y runs between the square inches at y - 1 and y. Shade does it no harm.
pub proof fn no_rail_is_in_a_margin(layout: Layout, rail: Rail, mark: Mark, x: Int) {
  require layout.roof.marks.has(mark) and mark.kind != :shade
  require rails_of(layout).has(rail) and rail.from <= x < rail.to

  claim every part in mark.parts {
    not (is_within(layout.roof, mark, part, x, rail.y - 1)
      and is_within(layout.roof, mark, part, x, rail.y))
  }

  prove is_needed(layout.roof.hardware, layout.panels, x, rail.y)
  prove every panel in layout.panels { layout.roof.keeps_clear_of(mark, panel) }
}

// Whether the square inch is on this part of a mark, or in its margin.
spec fn is_within(roof: Roof, mark: Mark, part: Rect, x: Int, y: Int) -> Bool {
  margin = match mark.kind {
    :vent => roof.clearances.vent
    :chimney => roof.clearances.chimney
    :skylight => roof.clearances.skylight
    else => 0
  }

  part.left - margin <= x < part.right + margin and part.bottom - margin <= y < part.top + margin
}

// This uses `is_clear_of`, whose meaning is proved in distance_proof.stet.
pub proof fn no_panel_or_its_rails_is_in_a_setback(layout: Layout, panel: Panel, edge: Edge) {
  require layout.panels.has(panel) and layout.roof.edges.has(edge)

  spec town = layout.roof.clearances
  spec setback = match edge.kind {
    :eave => town.eave
    :ridge => town.ridge
    :rake => town.rake
    :hip => town.hip
    :valley => town.valley
  }

  claim layout.roof.hardware.footprint(panel).is_clear_of(edge.segment, setback)
  claim layout.roof.hardware.rack(panel).is_clear_of(edge.segment, setback)
}

// So what's proved of a footprint is true of the panel, and of its rails for the panel's width.
pub proof fn a_footprint_holds_the_panel_and_its_rails(roof: Roof, panel: Panel, x: Int, y: Int) {
  require covers(roof, panel, x, y)

  spec area = roof.hardware.footprint(panel)
  spec heights = rail_heights(roof.hardware, panel)
  claim area.left <= x < area.right and area.bottom <= y < area.top
  claim area.bottom <= heights.0 < heights.1 <= area.top
}

// And what's proved of a rack is true of the panel's rails, out to the ends of their overhang.
pub proof fn a_rack_holds_the_overhang(roof: Roof, panel: Panel, x: Int, y: Int) {
  require covers(roof, panel, x, y)

  spec (area, overhang) = (roof.hardware.rack(panel), roof.hardware.overhang)
  claim area.left <= x - overhang and x + overhang < area.right
  claim (area.bottom, area.top) == rail_heights(roof.hardware, panel)
}

// Whether this square inch is under someone who's as wide and as deep as the town's walkway, at
// some moment on their way to stop `i`.
spec fn is_trodden(layout: Layout, i: Int, x: Int, y: Int) -> Bool {
  width = layout.roof.clearances.walkway
  1 <= i < layout.walkway.size
    and is_swept(x, layout.walkway[i - 1].x, layout.walkway[i].x, width)
    and is_swept(y, layout.walkway[i - 1].y, layout.walkway[i].y, width)
}

spec fn is_swept(inch: Int, from: Int, to: Int, width: Int) -> Bool {
  min(from, to) <= inch < max(from, to) + width
}

pub proof fn a_walker_never_steps_on_a_panel(layout: Layout, i: Int, x: Int, y: Int) {
  require is_trodden(layout, i, x, y)
  claim every panel in layout.panels { not covers(layout.roof, panel, x, y) }
}

// Whether the line from (x, y) to (x + 1, y) is part of an edge of this kind.
spec fn is_along(roof: Roof, kind: EdgeKind, x: Int, y: Int) -> Bool {
  any edge in roof.edges {
    (from, to) = (edge.segment.from, edge.segment.to)
    edge.kind == kind and from.y == y and to.y == y and (from.x <= x) != (to.x <= x)
  }
}

// The walker starts with their heels on an eave, and ends with their toes on a ridge.
pub proof fn a_walker_goes_from_eave_to_ridge(layout: Layout, inch: Int) {
  spec width = layout.roof.clearances.walkway

  require 0 <= inch < width

  spec (first, last) = (layout.walkway[0], layout.walkway[layout.walkway.size - 1])
  claim is_along(layout.roof, :eave, first.x + inch, first.y)
  claim is_along(layout.roof, :ridge, last.x + inch, last.y + width)

  prove layout.roof.has_inch_of(:eave, first.x + inch, first.y)
  prove layout.roof.has_inch_of(:ridge, last.x + inch, last.y + width)
}

// No level eave is below the walker's heels at the start, and no level ridge is above their toes at
// the end.
pub proof fn a_walker_covers_the_whole_slope(layout: Layout, edge: Edge) {
  require layout.roof.edges.has(edge) and edge.segment.from.y == edge.segment.to.y

  spec (first, last) = (layout.walkway[0], layout.walkway[layout.walkway.size - 1])
  claim if edge.kind == :eave { first.y <= edge.segment.from.y }
  claim if edge.kind == :ridge {
    edge.segment.from.y <= last.y + layout.roof.clearances.walkway
  }
}

// One is near the panel's bottom and the other is near its top, and neither stops short of the
// overhang that the end clamps need.
pub proof fn no_panel_lacks_a_rail(layout: Layout, panel: Panel, x: Int, y: Int) {
  require layout.panels.has(panel) and covers(layout.roof, panel, x, y)

  spec (bottom, height) = (panel.at.y, layout.roof.hardware.up(panel.orientation))
  spec overhang = layout.roof.hardware.overhang
  claim any rail in rails_of(layout) {
    rail.from + overhang <= x < rail.to - overhang and bottom - 3 <= rail.y <= bottom + height / 4
  }

  claim any rail in rails_of(layout) {
    rail.from + overhang <= x < rail.to - overhang
      and bottom + height - height / 4 <= rail.y <= bottom + height + 3
  }
}

pub proof fn a_walker_never_trips_on_a_rail(layout: Layout, i: Int, x: Int, y: Int) {
  require is_trodden(layout, i, x, y - 1) and is_trodden(layout, i, x, y)
  claim every rail in rails_of(layout) { not (rail.y == y and rail.from <= x < rail.to) }
}
