// What has to be true of runs and rails, for the claims in runs.stet and rails.stet.
import ./rails { Rail }
import ./runs { Run }
import ./settings { Hardware, Panel }

// Whether the panel is the run's nth, counting from zero.
pub spec fn is_nth(hardware: Hardware, run: Run, n: Int, panel: Panel) -> Bool {
  panel.orientation == run.first.orientation
    and panel.at.y == run.first.at.y
    and panel.at.x == run.first.at.x + n * (hardware.across(panel.orientation) + hardware.gap)
}

pub spec fn is_in_run(hardware: Hardware, run: Run, panel: Panel) -> Bool {
  any n in 0..run.count { is_nth(hardware, run, n, panel) }
}

pub spec fn is_made_of(hardware: Hardware, run: Run, panels: [Panel]) -> Bool {
  run.count >= 1
    and (every n in 0..run.count {
      any panel in panels { is_nth(hardware, run, n, panel) }
    })
}

// No panel follows on from the run's last one.
pub spec fn is_whole(hardware: Hardware, run: Run, panels: [Panel]) -> Bool {
  every panel in panels { not is_nth(hardware, run, run.count, panel) }
}

// The heights of a panel's lower and upper rails.
pub spec fn rail_heights(hardware: Hardware, panel: Panel) -> (Int, Int) {
  (bottom, height) = (panel.at.y, hardware.up(panel.orientation))
  if hardware.rows_share_rails {
    (bottom - hardware.gap / 2, bottom + height + hardware.gap - hardware.gap / 2)
  } else {
    (bottom + height / 5, bottom + height - height / 5)
  }
}

// Whether a single one of the rails goes all the way from `from` to `to`.
pub spec fn spans(rails: [Rail], y: Int, from: Int, to: Int) -> Bool {
  any rail in rails { rail.y == y and rail.from <= from and to <= rail.to }
}

// Both rails go under the whole panel, and on past each side by the overhang.
pub spec fn is_carried(hardware: Hardware, panel: Panel, rails: [Rail]) -> Bool {
  (lower, upper) = rail_heights(hardware, panel)
  left = panel.at.x - hardware.overhang
  right = panel.at.x + hardware.across(panel.orientation) + hardware.overhang
  spans(rails, lower, left, right) and spans(rails, upper, left, right)
}

// If the second panel follows on from the first, they're on the same two rails.
pub spec fn share_rails(hardware: Hardware, first: Panel, second: Panel, rails: [Rail]) -> Bool {
  (lower, upper) = rail_heights(hardware, first)
  (left, right) = (first.at.x, second.at.x + hardware.across(second.orientation))
  not follows(hardware, first, second)
    or (spans(rails, lower, left, right) and spans(rails, upper, left, right))
}

spec fn follows(hardware: Hardware, first: Panel, second: Panel) -> Bool {
  second.orientation == first.orientation
    and second.at.y == first.at.y
    and second.at.x == first.at.x + hardware.across(first.orientation) + hardware.gap
}

// Each comes after the one before, so no inch of rail is counted twice.
pub spec fn are_apart(rails: [Rail]) -> Bool {
  every later in 0..rails.size {
    every earlier in 0..later {
      (a, b) = (rails[earlier], rails[later])
      a.y < b.y or (a.y == b.y and a.to <= b.from)
    }
  }
}

// Whether the inch of rail from x to x + 1 is under a panel, within the overhang of one, or in the
// gap between two of a run.
pub spec fn is_needed(hardware: Hardware, panels: [Panel], x: Int, y: Int) -> Bool {
  any first in panels {
    any second in panels { is_on_rail_of(hardware, first, second, x, y) }
  }
}

// The two may be the same panel.
pub spec fn is_on_rail_of(hardware: Hardware, first: Panel, second: Panel, x: Int, y: Int) -> Bool {
  (lower, upper) = rail_heights(hardware, first)
  (second == first or follows(hardware, first, second))
    and (y == lower or y == upper)
    and first.at.x - hardware.overhang <= x
    and x < second.at.x + hardware.across(second.orientation) + hardware.overhang
}

pub spec fn is_all_needed(hardware: Hardware, panels: [Panel], rail: Rail) -> Bool {
  rail.from < rail.to and (every x in rail.from..rail.to { is_needed(hardware, panels, x, rail.y) })
}
