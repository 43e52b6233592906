// One face's part in a sale: how many panels it could hold, and its layout once that's settled.
import ../fitter/outcome { Outcome }
import ../fitter/refusals { Excess }
import ../job/job { FaceLimit }
import ../rules/layout { Layout }
import ../rules/roof { Roof }
import ../rules/runs { Run, runs_among }
import ../rules/settings { Panel }
import ./choice { choose }
import ./shares { is_sharing, totals_of, up_to }

// A face as it's fitted with no limits, and its own limit.
pub data Candidate { full: Outcome, most: FaceLimit? }

pub spec fn is_part_of(placed: Layout, full: Layout) -> Bool {
  placed.roof == full.roof
    and placed.walkway == full.walkway
    and (every panel in placed.panels { full.panels.has(panel) })
}

pub spec fn has_a_layout(face: Candidate) -> Bool {
  face.full is :offered(layout) and (if face.most is some(most) { layout.roof.pins.size <= most })
}

pub spec fn can_hold(face: Candidate, placed: Outcome) -> Bool {
  :offered(layout) = placed else return not has_a_layout(face)
  has_a_layout(face)
    and face.full is :offered(full)
    and (layout.panels.size == full.panels.size or is_choice(full, layout.panels))
    and (if face.most is some(most) { layout.panels.size <= most })
}

pub fn excess_on_face(pins: Int, most: FaceLimit?) -> Excess? {
  if most is some(limit) and pins > limit { :over_face(pins, limit) } else { none }
}

// The full layout, unless the face has more pins than its own limit.
pub fn Candidate.outcome(self) -> Outcome {
  if @full is :offered(layout) and excess_on_face(layout.roof.pins.size, @most) is some(excess) {
    return :refused(:too_many_pins(excess))
  }

  @full
}

// The pins of a face with no layout don't count.
pub fn Candidate.pin_count(self) -> Size { @outcome().layout()?.roof.pins.size else 0 }

pub fn Candidate.withdrawn(self, excess: Excess) -> Outcome {
  if @outcome() is :refused(own) { :refused(own) } else { :refused(:too_many_pins(excess)) }
}

pub fn Candidate.fullest(self) -> Size {
  claim (if @most is some(most) { result <= most }) and result <= @outcome().panel_count()
  claim if @most is none { result == @outcome().panel_count() }
  claim every other: Outcome {
    if can_hold(self, other) { other.panel_count() <= result }
  }

  size = @outcome().layout()?.panels.size else 0
  if @most is some(most) and most < size {
    @counts(most).max() else panic("the pins alone are within the limit")
  } else {
    size
  }
}

// Each number of panels that the face could hold, as far as `ceiling`.
pub fn Candidate.counts(self, ceiling: Size) -> List<Size> {
  claim every count in result {
    (if @most is some(most) { count <= most }) and count <= @outcome().panel_count()
  }

  claim every other: Outcome {
    if can_hold(self, other) and other.panel_count() <= ceiling { result.has(other.panel_count()) }
  }

  layout = @outcome().layout() else return [0]
  runs = runs_among(layout.roof.hardware, layout.panels)
  most = min(min(ceiling, @most else ceiling), layout.panels.size)
  parts = runs.map(run => counts_on(layout.roof, run))
  prove is_sharing(parts, runs.map(run => run.count))
  prove every other: Layout {
    if is_choice(layout, other.panels) {
      is_sharing(parts, runs.map(run => count_in(run.panels(layout.roof.hardware), other.panels)))
    }
  }

  totals_of(parts, most)
}

fn counts_on(roof: Roof, run: Run) -> List<Size> {
  claim every count in 0..=run.count {
    if can_take(roof, run.count, count_in(run.panels(roof.hardware), roof.pins), count) {
      result.has(count)
    }
  }

  pins = count_in(run.panels(roof.hardware), roof.pins)
  up_to(run.count).filter(count => can_take(roof, run.count, pins, count))
}

// Panels can be added one at a time beside a pin. Without one, they have to make a long enough run.
fn can_take(roof: Roof, run_size: Size, pins: Size, count: Size) -> Bool {
  count == run_size
    or (if pins > 0 { count >= pins } else { count == 0 or count >= roof.hardware.shortest_run })
}

// How many of the panels are among the others.
pub fn count_in(panels: [Panel], others: [Panel]) -> Size { panels.count(it => others.has(it)) }

// Whether they're some of the layout's panels, with a number from each run that it can take.
pub fn is_choice(full: Layout, chosen: [Panel]) -> Bool {
  (roof, hardware) = (full.roof, full.roof.hardware)
  by_run = runs_among(hardware, full.panels).map(run => run.panels(hardware))
  chosen.size <= full.panels.size
    and chosen.all(panel => full.panels.has(panel))
    and by_run.sum(it => count_in(it, chosen)) == chosen.size
    and by_run.all(it => can_take(roof, it.size, count_in(it, roof.pins), count_in(it, chosen)))
}

pub fn Candidate.holding(self, count: Size) -> Outcome {
  claim (result is :offered(_)) == has_a_layout(self)
  claim if result is :offered(placed) {
    placed.panels.size == count and @full is :offered(full) and is_part_of(placed, full)
  }

  claim if @most is none or count <= (@most else 0) { can_hold(self, result) }
  claim if count == @outcome().panel_count() { result == @outcome() }

  outcome = @outcome()
  if outcome is :offered(layout) and count != layout.panels.size {
    :offered(thinned(layout, count) else panic("the choice broke a rule"))
  } else {
    outcome
  }
}

fn thinned(layout: Layout, count: Size) -> Layout? {
  chosen = try choose(layout.roof, layout.panels, count)
  if chosen.size != count or not is_choice(layout, chosen) { return none }
  Layout.checked(layout.roof, chosen, layout.walkway)
}
