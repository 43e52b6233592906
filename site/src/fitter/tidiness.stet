// What the search keeps to besides the rules, and so what a remembered layout has to keep to too.
import ../rules/geometry { Point }
import ../rules/roof { Roof }
import ../rules/settings { Hardware, Panel }
import ./rows { Style, uses }

// Each panel that isn't pinned suits the style, and stands in a level row and a long enough run.
pub fn is_tidy(roof: Roof, style: Style, panels: [Panel]) -> Bool {
  panels.all(panel => roof.pins.has(panel) or is_in_place(roof, style, panels, panel))
}

fn is_in_place(roof: Roof, style: Style, panels: [Panel], panel: Panel) -> Bool {
  mates = run_mates(roof.hardware, panels, panel)
  uses(style, panel.orientation)
    and panels.all(other => are_in_rows(roof.hardware, panel, other) or roof.pins.has(other))
    and (mates.size + 1 >= roof.hardware.shortest_run or mates.any(mate => roof.pins.has(mate)))
}

// Whether the two are in one row, or one is wholly above the other.
fn are_in_rows(hardware: Hardware, a: Panel, b: Panel) -> Bool {
  (a.at.y == b.at.y and a.orientation == b.orientation)
    or a.at.y + hardware.up(a.orientation) <= b.at.y
    or b.at.y + hardware.up(b.orientation) <= a.at.y
}

// The others in this panel's run. It looks no further each way than the shortest run would reach.
fn run_mates(hardware: Hardware, panels: [Panel], panel: Panel) -> List<Panel> {
  var mates = List<Panel>()
  row = panels.filter(other => other.at.y == panel.at.y)
  pitch = hardware.pitch(panel.orientation)
  for step in [-pitch, pitch] {
    for n in 1..hardware.shortest_run {
      mate = Panel { ..panel, at: panel.at.plus(Point(n * step, 0)) }
      if not row.has(mate) { break }
      mates.push(mate)
    }
  }

  mates
}
