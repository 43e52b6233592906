// Helps a panel that's placed by hand into a good spot.
import ../fitter/refusals { clash_of }
import ../rules/geometry { Point }
import ../rules/roof { Roof }
import ../rules/settings { Orientation, Panel }

// How far a panel is drawn toward a row or a column, and how far it's moved to get it to fit.
const pull = 5
const leeway = 18

pub fn centered_on(roof: Roof, center: Point, orientation: Orientation) -> Panel {
  half = Point(roof.hardware.across(orientation) / 2, roof.hardware.up(orientation) / 2)
  Panel { at: center.minus(half), orientation }
}

// Moves the panel into the others' rows and columns, if it's nearly there.
pub fn lined_up(roof: Roof, panel: Panel, others: [Panel]) -> Panel {
  pitch = roof.hardware.pitch(panel.orientation)
  columns = others.flat_map(other => [other.at.x - pitch, other.at.x, other.at.x + pitch])
  rows = others.map(other => other.at.y)
  Panel { ..panel, at: Point(drawn_to(panel.at.x, columns), drawn_to(panel.at.y, rows)) }
}

pub fn drawn_to(inches: Int, guides: [Int]) -> Int {
  nearest = guides.min_by(guide => (guide - inches).abs()) else return inches
  if (nearest - inches).abs() <= pull { nearest } else { inches }
}

// The nearest spot where the panel could be pinned. If none is near, it stays where it is.
pub fn eased_in(roof: Roof, panel: Panel, instead_of: Panel? = none) -> Panel {
  others = roof.pins.filter(pin => some(pin) != instead_of)
  for distance in 0..=leeway {
    for across in -distance..=distance {
      for up in [across.abs() - distance, distance - across.abs()] {
        tried = Panel { ..panel, at: panel.at.plus(Point(across, up)) }
        if clash_of(roof, tried, others) is none { return tried }
      }
    }
  }

  panel
}

// The panel after a quarter turn about its middle.
pub fn turned(roof: Roof, panel: Panel) -> Panel {
  other_way = if panel.orientation == :upright { Orientation.sideways } else { :upright }
  eased_in(
    roof,
    centered_on(roof, roof.hardware.rect(panel).center(), other_way),
    instead_of: panel,
  )
}
