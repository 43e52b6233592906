// Why a face has no layout, or why a panel can't be pinned somewhere.
import ../rules/layout { is_crowded }
import ../rules/outline { EdgeKind }
import ../rules/roof { Roof }
import ../rules/settings { Clearances, Panel, WalkwayWidth }
import ./routes { find_walkway }

pub type Clash = setback(EdgeKind) | mark(name: Text) | off_the_roof | another_pin

// The pins alone are more than a limit allows.
pub type Excess = over_face(pins: Int, most: Int) | over_sold(pins: Int, sold: Int)

pub type Refusal =
  | pin_clashes(Clash)
  | pins_block_walkway
  | lacks_level(EdgeKind)
  | too_narrow(widest: WalkwayWidth?)
  | too_many_pins(Excess)

// What a pinned panel would run into.
pub fn clash_of(roof: Roof, panel: Panel, other_pins: [Panel]) -> Clash? {
  areas = [roof.hardware.footprint(panel), roof.hardware.rack(panel)]
  for edge in roof.edges {
    if not areas.all(area => area.is_clear_of(edge.segment, roof.clearances.from_edge(edge.kind))) {
      return :setback(edge.kind)
    }
  }

  for mark in roof.marks {
    if not roof.keeps_clear_of(mark, panel) { return :mark(mark.name()) }
  }

  if not roof.allows(panel) { return :off_the_roof }
  if is_crowded(roof, other_pins, panel) { :another_pin } else { none }
}

// Where two pins are too close, the later one gets the blame.
pub fn clashing_pins(roof: Roof) -> List<(Panel, Clash)> {
  var sound = List<Panel>(), clashing = List<(Panel, Clash)>()
  for pin in roof.pins {
    if clash_of(roof, pin, sound) is some(clash) {
      clashing.push((pin, clash))
    } else {
      sound.push(pin)
    }
  }

  clashing
}

// Call this only for a roof on which no walkway was found.
pub fn why_no_walkway(roof: Roof) -> Refusal {
  for kind in [EdgeKind.eave, :ridge] {
    if not roof.edges.any(edge => edge.is_level(kind)) { return :lacks_level(kind) }
  }

  if find_walkway(roof, []) is none {
    :too_narrow(widest_walkway(roof))
  } else {
    :pins_block_walkway
  }
}

fn widest_walkway(roof: Roof) -> WalkwayWidth? {
  inches = List.filled_by(roof.clearances.walkway, width => width)
  narrower = inches.filter_map(width => WalkwayWidth.of(width))
  narrower[..narrower.partition_point(width => has_way_through(roof, width))].max()
}

fn has_way_through(roof: Roof, walkway: WalkwayWidth) -> Bool {
  clearances = Clearances { ..roof.clearances, walkway }
  find_walkway(Roof { ..roof, clearances }, []) is not none
}
