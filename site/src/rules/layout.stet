// A Layout is all that the page ever offers, draws or prints, and `Layout.checked` is the only way
// to get one. So the fitter can be as clever as it likes, and still can't break these rules.
import ./arrangement { Arrangement }
import ./geometry { Point, Rect }
import ./roof { Roof }
import ./settings { Hardware, Panel }

pub type Layout {
  pub readonly roof: Roof,
  pub readonly panels: List<Panel>,
  pub readonly walkway: List<Point>,
}
  claim keeps_the_rules(@roof, @panels, @walkway)

pub spec fn keeps_the_rules(roof: Roof, panels: [Panel], walkway: [Point]) -> Bool {
  (every panel in panels { roof.allows(panel) })
    and are_apart(roof, panels)
    and is_walkway(roof, panels, walkway)
    and (every pin in roof.pins { panels.has(pin) })
}

spec fn are_apart(roof: Roof, panels: [Panel]) -> Bool {
  every later in 0..panels.size {
    every earlier in 0..later {
      not roof.hardware.surround(panels[earlier]).overlaps(roof.hardware.rect(panels[later]))
    }
  }
}

spec fn is_walkway(roof: Roof, panels: [Panel], stops: [Point]) -> Bool {
  stops.size >= 2
    and roof.is_at_eave(stops[0])
    and roof.is_at_ridge(stops[stops.size - 1])
    and (every i in 1..stops.size { is_open(roof, panels, stops[i - 1], stops[i]) })
}

spec fn is_open(roof: Roof, panels: [Panel], from: Point, to: Point) -> Bool {
  roof.is_walkable(roof.leg(from, to))
    and (every panel in panels { not is_in_the_way(roof.hardware, panel, roof.leg(from, to)) })
}

// Whether the leg meets the panel, a shared rail in the gap below it or above it, or the overhang
// on either side.
spec fn is_in_the_way(hardware: Hardware, panel: Panel, leg: Rect) -> Bool {
  gap = if hardware.rows_share_rails { Int(hardware.gap) } else { 0 }
  panel.at.x - hardware.overhang < leg.right
    and leg.left < panel.at.x + hardware.across(panel.orientation) + hardware.overhang
    and panel.at.y - gap / 2 < leg.top
    and leg.bottom < panel.at.y + hardware.up(panel.orientation) + gap - gap / 2
}

pub fn Layout.checked(roof: Roof, panels: [Panel], walkway: [Point]) -> Layout? {
  claim (result is not none) == keeps_the_rules(roof, panels, walkway)
  claim if result is some(layout) {
    layout.roof == roof and layout.panels == panels and layout.walkway == walkway
  }

  if not panels.all(panel => roof.allows(panel)) { return none }
  if any_too_close(roof, panels) { return none }
  if not can_walk(roof, panels, walkway) { return none }
  if not roof.pins.all(pin => panels.has(pin)) { return none }
  Layout { roof, panels, walkway }
}

pub fn Layout.arrangement(self) -> Arrangement {
  Arrangement { panels: @panels, walkway: @walkway }
}

fn any_too_close(roof: Roof, panels: [Panel]) -> Bool {
  claim result == not are_apart(roof, panels)

  for index, panel in panels {
    if is_crowded(roof, panels[..index], panel) { return true }
  }

  false
}

fn can_walk(roof: Roof, panels: [Panel], stops: [Point]) -> Bool {
  claim result == is_walkway(roof, panels, stops)

  if stops.size < 2 { return false }
  for i in 1..stops.size {
    leg = roof.leg(stops[i - 1], stops[i])
    if not roof.is_walkable(leg) or is_blocked(roof, panels, leg) { return false }
  }

  roof.is_at_eave(stops[0]) and roof.is_at_ridge(stops[stops.size - 1])
}

pub fn is_blocked(roof: Roof, panels: [Panel], leg: Rect) -> Bool {
  claim result == (any panel in panels { is_in_the_way(roof.hardware, panel, leg) })

  panels.any(panel => roof.hardware.envelope(panel).overlaps(leg))
}

// Whether the panel is on one of the others, or nearer to it than the gap.
pub fn is_crowded(roof: Roof, others: [Panel], panel: Panel) -> Bool {
  rect = roof.hardware.rect(panel)
  others.any(other => roof.hardware.surround(other).overlaps(rect))
}
