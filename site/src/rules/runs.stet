// Groups panels into runs. The rails, the sheets and the limits all go by this one grouping.
import ./geometry { Point, Rect }
import ./layout { Layout }
import ./rail_rules { is_in_run, is_made_of, is_nth, is_whole }
import ./settings { Hardware, Panel }

// Panels that stand side by side on one pair of rails.
pub data Run { first: Panel, count: Size }

pub fn Run.panel(self, hardware: Hardware, index: Int) -> Panel {
  Panel { ..@first, at: @first.at.plus(Point(index * hardware.pitch(@first.orientation), 0)) }
}

pub fn Run.panels(self, hardware: Hardware) -> List<Panel> {
  List.filled_by(@count, index => @panel(hardware, index))
}

pub fn Run.rect(self, hardware: Hardware) -> Rect {
  hardware.rect(@first).joined(hardware.rect(@panel(hardware, @count - 1)))
}

// From the eave up, and from left to right.
pub fn runs_of(layout: Layout) -> List<Run> {
  spec hardware = layout.roof.hardware

  claim result.sum(run => run.count) == layout.panels.size
  claim every panel in layout.panels {
    any run in result { is_in_run(hardware, run, panel) }
  }

  claim every run in result { is_made_of(hardware, run, layout.panels) }
  claim every run in result { is_whole(hardware, run, layout.panels) }

  // A layout's panels don't overlap, so none can come between two that follow each other.
  prove are_in_order(hardware, in_rows(layout.panels))
  runs_among(layout.roof.hardware, layout.panels)
}

// The same for any panels, which needn't be a layout's.
pub fn runs_among(hardware: Hardware, panels: [Panel]) -> List<Run> {
  spec are_apart = are_in_order(hardware, in_rows(panels))

  claim result.sum(run => run.count) == panels.size
  claim every panel in panels {
    any run in result { is_in_run(hardware, run, panel) }
  }

  claim every run in result { is_made_of(hardware, run, panels) }
  claim if are_apart {
    every run in result { is_whole(hardware, run, panels) }
  }

  var runs = List<Run>()
  in_order = in_rows(panels)
  for done, panel in in_order {
    // Each panel so far is counted in exactly one run.
    invariant runs.sum(run => run.count) == done
    invariant every it in in_order[..done] {
      any run in runs { is_in_run(hardware, run, it) }
    }

    invariant every run in runs { is_made_of(hardware, run, panels) }
    invariant if are_apart {
      every i in 0..runs.size - 1 { is_whole(hardware, runs[i], in_order) }
    }

    invariant (done == 0) == runs.is_empty()
    invariant if runs.last() is some(run) {
      is_nth(hardware, run, run.count - 1, in_order[done - 1])
    }

    if runs.last() is some(run) and run.panel(hardware, run.count) == panel {
      runs[runs.size - 1].count += 1
    } else {
      runs.push(Run { first: panel, count: 1 })
    }

    // Either way, the last run now ends with this panel.
    spec last = runs[runs.size - 1]
    prove is_nth(hardware, last, last.count - 1, panel)
    prove is_in_run(hardware, last, panel)
  }

  runs
}

fn in_rows(panels: [Panel]) -> List<Panel> { panels.sorted_by(it => (it.at.y, it.at.x)) }

// They go row by row from the left, and no two in a row overlap.
spec fn are_in_order(hardware: Hardware, panels: [Panel]) -> Bool {
  every later in 0..panels.size {
    every earlier in 0..later {
      (a, b) = (panels[earlier], panels[later])
      a.at.y < b.at.y or (a.at.y == b.at.y and a.at.x + hardware.across(a.orientation) <= b.at.x)
    }
  }
}
