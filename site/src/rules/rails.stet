// Groups a layout's panels into runs, and works out the rails that carry them.
import ./geometry { Point, Rect }
import ./layout { Layout }
import ./settings { Hardware, Panel }

// Panels that stand side by side on one pair of rails.
pub data Run { first: Panel, count: Int }
pub data Rail { y: Int, from: Int, to: Int }

// What has to be ordered.
pub data Tally { panels: Int = 0, watts: Int = 0, rails: Int = 0, rail_inches: Int = 0 }

pub fn Run.panel(self, hardware: Hardware, index: Int) -> Panel {
  Panel { ..@first, at: @first.at.plus(Point(index * hardware.pitch(@first.orientation), 0)) }
}

pub fn Run.rect(self, hardware: Hardware) -> Rect {
  hardware.rect(@first).joined(hardware.rect(@panel(hardware, @count - 1)))
}

// From the eave up, and from left to right.
pub fn runs_of(layout: Layout) -> List<Run> {
  claim result.sum(run => run.count) == layout.panels.size

  var runs = List<Run>()
  for done, panel in layout.panels.sorted_by(it => (it.at.y, it.at.x)) {
    // Each panel so far is counted in exactly one run.
    invariant runs.sum(run => run.count) == done

    if runs.last() is some(run) and run.panel(layout.roof.hardware, run.count) == panel {
      runs[runs.size - 1].count += 1
    } else {
      runs.push(Run { first: panel, count: 1 })
    }
  }

  runs
}

pub fn rails_of(layout: Layout) -> List<Rail> {
  pieces = runs_of(layout).flat_map(run => rails_under(run, layout.roof.hardware))
  var rails = List<Rail>()
  for piece in pieces.sorted_by(it => (it.y, it.from)) {
    if edit rails.last() is some(rail) and rail.y == piece.y and piece.from < rail.to {
      rail.to = max(rail.to, piece.to)
    } else {
      rails.push(piece)
    }
  }

  rails
}

fn rails_under(run: Run, hardware: Hardware) -> List<Rail> {
  rect = run.rect(hardware)
  heights = if hardware.rows_share_rails {
    [hardware.footprint(run.first).bottom, hardware.footprint(run.first).top]
  } else {
    [rect.bottom + rect.height() / 5, rect.top - rect.height() / 5]
  }

  heights.map(y => Rail { y, from: rect.left, to: rect.right })
}

pub fn tally_of(layouts: [Layout]) -> Tally {
  claim result.panels == layouts.sum(layout => layout.panels.size)

  rails = layouts.flat_map(rails_of)
  Tally {
    panels: layouts.sum(layout => layout.panels.size),
    watts: layouts.sum(layout => layout.panels.size * layout.roof.hardware.watts),
    rails: rails.size,
    rail_inches: rails.sum(rail => rail.to - rail.from),
  }
}
