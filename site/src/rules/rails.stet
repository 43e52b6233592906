// Works out the rails that carry a layout's runs, and what has to be ordered.
import ./layout { Layout }
import ./rail_rules {
  are_apart, is_all_needed, is_carried, is_in_run, is_made_of, is_needed, is_nth, is_whole,
  rail_heights, share_rails, spans,
}
import ./runs { Run, runs_of }
import ./settings { Hardware, Panel }

part rails_proof

pub data Rail { y: Int, from: Int, to: Int }

// So many rails of one length.
pub data Cut { inches: Int, count: Int }

// What has to be ordered.
pub data Tally { panels: Int = 0, watts: Int = 0, rails: Int = 0, rail_inches: Int = 0 }

pub fn rails_of(layout: Layout) -> List<Rail> {
  spec hardware = layout.roof.hardware

  claim every panel in layout.panels { is_carried(hardware, panel, result) }
  claim every a in layout.panels {
    every b in layout.panels { share_rails(hardware, a, b, result) }
  }

  claim every rail in result { is_all_needed(hardware, layout.panels, rail) }
  claim are_apart(result)

  var pieces = List<Rail>()
  runs = runs_of(layout)
  for done, run in runs {
    invariant every panel in layout.panels {
      if any it in runs[..done] { is_in_run(hardware, it, panel) } {
        is_carried(hardware, panel, pieces)
      }
    }

    invariant every a in layout.panels {
      every b in layout.panels {
        if any it in runs[..done] { is_in_run(hardware, it, a) } {
          share_rails(hardware, a, b, pieces)
        }
      }
    }

    under = rails_under(run, layout.roof.hardware)
    proof carries_its_panels(hardware, run, layout.panels, under)
    proof joins_its_panels(hardware, run, layout.panels, under)
    proof is_needed_by_its_panels(hardware, run, layout.panels, under)
    pieces.extend(under)
  }

  joined(pieces)
}

// Makes one rail of any pieces that overlap.
fn joined(pieces: [Rail]) -> List<Rail> {
  claim every piece in pieces { spans(result, piece.y, piece.from, piece.to) }
  claim every rail in result {
    every x in rail.from..rail.to { spans(pieces, rail.y, x, x + 1) }
  }

  claim if pieces.all(it => it.from < it.to) { result.all(it => it.from < it.to) }
  claim are_apart(result)

  var rails = List<Rail>()
  in_order = pieces.sorted_by(it => (it.y, it.from))
  for done, piece in in_order {
    invariant every it in in_order[..done] { spans(rails, it.y, it.from, it.to) }
    invariant every rail in rails {
      every it in in_order[done..] { rail.y < it.y or (rail.y == it.y and rail.from <= it.from) }
    }

    if edit rails.last() is some(rail) and rail.y == piece.y and piece.from < rail.to {
      rail.to = max(rail.to, piece.to)
    } else {
      rails.push(piece)
    }
  }

  rails
}

fn rails_under(run: Run, hardware: Hardware) -> List<Rail> {
  claim if run.count >= 1 { are_under(hardware, run, result) }

  rack = hardware.rack(run.first).joined(hardware.rack(run.panel(hardware, run.count - 1)))
  [rack.bottom, rack.top].map(y => Rail { y, from: rack.left, to: rack.right })
}

// Longest first.
pub fn cuts_of(rails: [Rail]) -> List<Cut> {
  claim result.sum(cut => cut.count) == rails.size
  claim result.sum(cut => cut.count * cut.inches) == rails.sum(rail => rail.to - rail.from)
  claim every cut in result {
    cut.count >= 1 and cut.count == rails.count(rail => rail.to - rail.from == cut.inches)
  }

  claim every i in 1..result.size { result[i - 1].inches > result[i].inches }

  var cuts = List<Cut>()
  lengths = rails.map(rail => rail.to - rail.from).sorted_by(inches => -inches)
  for done, inches in lengths {
    invariant cuts.sum(cut => cut.count) == done
    invariant cuts.sum(cut => cut.count * cut.inches) == lengths[..done].sum()
    invariant every cut in cuts {
      cut.count >= 1 and cut.count == lengths[..done].count(it => it == cut.inches)
    }

    invariant every j in 0..cuts.size {
      every i in 0..j { cuts[i].inches > cuts[j].inches }
    }

    invariant if done > 0 { cuts.last()?.inches == lengths[done - 1] }

    if cuts.last() is some(cut) and cut.inches == inches {
      cuts[cuts.size - 1].count += 1
    } else {
      cuts.push(Cut { inches, count: 1 })
    }
  }

  cuts
}

pub fn tally_of(layouts: [Layout]) -> Tally {
  claim result.panels == layouts.sum(layout => layout.panels.size)
  claim result.watts == layouts.sum(layout => layout.panels.size * layout.roof.hardware.watts)
  claim result.rails == layouts.flat_map(rails_of).size
  claim result.rail_inches == layouts.flat_map(rails_of).sum(rail => rail.to - rail.from)

  rails = layouts.flat_map(rails_of)
  Tally {
    panels: layouts.sum(layout => layout.panels.size),
    watts: layouts.sum(layout => layout.panels.size * layout.roof.hardware.watts),
    rails: rails.size,
    rail_inches: rails.sum(rail => rail.to - rail.from),
  }
}
