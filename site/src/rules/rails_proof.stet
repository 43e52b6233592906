// The lemmas for the claims in rails.stet.
part of rails

spec fn are_under(hardware: Hardware, run: Run, rails: [Rail]) -> Bool {
  (lower, upper) = rail_heights(hardware, run.first)
  length = run.count * (hardware.across(run.first.orientation) + hardware.gap) - hardware.gap
  rails.size == 2
    and rails[0].y == lower
    and rails[1].y == upper
    and (every rail in rails {
      rail.from == run.first.at.x - hardware.overhang
        and rail.to == run.first.at.x + length + hardware.overhang
    })
}

proof fn carries_its_panels(hardware: Hardware, run: Run, panels: [Panel], rails: [Rail]) {
  require are_under(hardware, run, rails)
  claim every panel in panels {
    if is_in_run(hardware, run, panel) { is_carried(hardware, panel, rails) }
  }
}

proof fn joins_its_panels(hardware: Hardware, run: Run, panels: [Panel], rails: [Rail]) {
  require are_under(hardware, run, rails) and is_whole(hardware, run, panels)
  claim every a in panels {
    every b in panels {
      if is_in_run(hardware, run, a) { share_rails(hardware, a, b, rails) }
    }
  }
}

proof fn is_needed_by_its_panels(hardware: Hardware, run: Run, panels: [Panel], rails: [Rail]) {
  require are_under(hardware, run, rails) and is_made_of(hardware, run, panels)
  claim every rail in rails { is_all_needed(hardware, panels, rail) }

  prove every x in rails[0].from..rails[0].to {
    is_needed(hardware, panels, x, rails[0].y) and is_needed(hardware, panels, x, rails[1].y)
  } by {
    inch_is_needed(hardware, run, panels, x)
  }
}

proof fn inch_is_needed(hardware: Hardware, run: Run, panels: [Panel], x: Int) {
  spec pitch = hardware.across(run.first.orientation) + hardware.gap
  spec heights = rail_heights(hardware, run.first)
  spec length = run.count * pitch - hardware.gap

  require is_made_of(hardware, run, panels)
  require -hardware.overhang <= x - run.first.at.x < length + hardware.overhang

  claim is_needed(hardware, panels, x, heights.0) and is_needed(hardware, panels, x, heights.1)

  // An inch of overhang is needed by the panel at that end.
  along = max(0, min(x - run.first.at.x, length - 1))

  // These are the same panel, unless the inch is in a gap.
  (before, after) = (along / pitch, (along + hardware.gap) / pitch)
  prove any panel in panels { is_nth(hardware, run, before, panel) }
  prove any panel in panels { is_nth(hardware, run, after, panel) }
}
