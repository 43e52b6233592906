// Holds each face's full layout to the job's limits. What comes out is what's drawn and counted.
import ../fitter/fit { Outcome }
import ../fitter/refusals { Excess }
import ../job/job { FaceLimit, Job, Sold }
import ../rules/layout { Layout }
import ../rules/roof { Roof }
import ../rules/settings { Panel }
import ./choice { choose, in_runs }
import ./shares { is_sharing, share_out, totals_of, up_to }

// A face as it's fitted with no limits, and its own limit.
pub data Candidate { full: Outcome, most: FaceLimit? }

// All that decides which panels are placed. The faces are in the job's order.
pub data Sale { faces: List<Candidate>, sold: Sold? }

// The limits as they bear on the pins of the face at `index`.
pub data Limits { sale: Sale, index: Size } where index < sale.faces.size

pub spec fn is_part_of(placed: Layout, full: Layout) -> Bool {
  placed.roof == full.roof
    and placed.walkway == full.walkway
    and (every panel in placed.panels { full.panels.has(panel) })
}

pub spec fn has_a_layout(face: Candidate) -> Bool {
  face.full is :offered(layout) and (if face.most is some(most) { layout.roof.pins.size <= most })
}

pub spec fn is_allowed(sale: Sale, placed: [Outcome]) -> Bool {
  placed.size == sale.faces.size
    and (every i, face in sale.faces { can_hold(face, placed[i]) })
    and (if sale.sold is some(sold) { placed.sum(it => it.panel_count()) <= sold })
}

pub spec fn can_hold(face: Candidate, placed: Outcome) -> Bool {
  :offered(layout) = placed else return not has_a_layout(face)
  has_a_layout(face)
    and face.full is :offered(full)
    and (layout.panels.size == full.panels.size or is_choice(full, layout.panels))
    and (if face.most is some(most) { layout.panels.size <= most })
}

pub spec fn is_overpinned(sale: Sale) -> Bool {
  sale.sold is some(sold) and pins_that_count(sale) > sold
}

pub spec fn pins_that_count(sale: Sale) -> Int {
  sale.faces.sum(face => if face.full is :offered(layout) and has_a_layout(face) {
    layout.roof.pins.size
  } else {
    0
  })
}

// `full` has the fit of each of the job's faces.
pub fn Sale.new(job: Job, full: [Outcome]) -> Sale {
  require full.size == job.faces.size
  claim result.sold == job.sold and result.faces.size == full.size
  claim every i, face in result.faces { face.full == full[i] and face.most == job.faces[i].most }

  faces = List.filled_by(full.size, at => Candidate { full: full[at], most: job.faces[at].most })
  Sale { faces, sold: job.sold }
}

pub fn Sale.place(self) -> List<Outcome> {
  claim result.size == @faces.size
  claim if @sold is some(sold) { result.sum(it => it.panel_count()) <= sold }
  claim every i, face in @faces {
    if face.most is some(most) { result[i].panel_count() <= most }
  }

  // No limit moves a panel or the walkway. Like any Layout, each has all of its roof's pins.
  claim every i, face in @faces {
    if result[i] is :offered(placed) { face.full is :offered(full) and is_part_of(placed, full) }
  }

  // A face loses its layout just when the pins pass a limit.
  claim every i, face in @faces {
    (result[i] is :offered(_)) == (has_a_layout(face) and not is_overpinned(self))
  }

  claim every i, face in @faces {
    if @sold is none and face.most is none { result[i] == face.full }
  }

  // No other way to keep within the limits has more panels.
  claim if not is_overpinned(self) {
    is_allowed(self, result)
      and (every other: List<Outcome> {
        if is_allowed(self, other) {
          other.sum(it => it.panel_count()) <= result.sum(it => it.panel_count())
        }
      })
  }

  if @excess(0) is some(excess) { return @faces.map(face => face.withdrawn(excess)) }
  counts = @counts()
  List.filled_by(@faces.size, index => @faces[index].holding(counts[index]))
}

pub fn Sale.panel_count(self) -> Int { @place().sum(outcome => outcome.panel_count()) }

// Whether the pins, with so many more, would be more than were sold.
fn Sale.excess(self, more: Size) -> Excess? {
  (sold, pins) = (try @sold, @faces.sum(face => face.pin_count()) + more)
  if pins > sold { :over_sold(pins, sold) } else { none }
}

// It's none if no limit bears on that face.
pub fn Sale.limits_on(self, index: Size) -> Limits? {
  if @sold is none and @faces[index].most is none { none } else { Limits { sale: self, index } }
}

// The sale once the face has another full layout.
pub fn Limits.refitted(self, full: Outcome) -> Sale {
  var sale = copy @sale
  sale.faces[@index].full = full
  sale
}

pub fn Limits.is_placed(self, panel: Panel) -> Bool {
  @sale.place()[@index] is :offered(layout) and layout.panels.has(panel)
}

// Whether a new pin, which would bring the face's to `pins`, would pass a limit.
pub fn Limits.excess_with(self, pins: Size) -> Excess? {
  spec own = @sale.faces[@index]
  spec on_the_roof = pins_that_count(@sale) + (if has_a_layout(own) { 1 } else { 0 })

  claim (result is none)
    == ((if own.most is some(most) { pins <= most })
      and (if @sale.sold is some(sold) { on_the_roof <= sold }))

  face = @sale.faces[@index]
  if excess_on_face(pins, face.most) is some(excess) { return excess }
  @sale.excess(if face.outcome() is :offered(_) { 1 } else { 0 })
}

fn excess_on_face(pins: Int, most: FaceLimit?) -> Excess? {
  if most is some(limit) and pins > limit { :over_face(pins, limit) } else { none }
}

// How many panels each face gets.
fn Sale.counts(self) -> List<Size> {
  claim result.size == @faces.size
  claim if @sold is some(sold) { result.sum() <= sold }
  claim every i, face in @faces {
    (if face.most is some(most) { result[i] <= most }) and result[i] <= face.outcome().panel_count()
  }

  claim every other: List<Outcome> {
    if is_allowed(self, other) { other.sum(it => it.panel_count()) <= result.sum() }
  }

  sold = @sold else return @faces.map(face => face.fullest())
  parts = @faces.map(face => face.counts(sold))
  prove every other: List<Outcome> {
    if is_allowed(self, other) { is_sharing(parts, other.map(it => it.panel_count())) }
  }

  share_out(parts, sold)
}

// The full layout, unless the face has more pins than its own limit.
fn Candidate.outcome(self) -> Outcome {
  if @full is :offered(layout) and excess_on_face(layout.roof.pins.size, @most) is some(excess) {
    return :refused(:too_many_pins(excess))
  }

  @full
}

// The pins of a face with no layout don't count.
fn Candidate.pin_count(self) -> Size { @outcome().layout()?.roof.pins.size else 0 }

fn Candidate.withdrawn(self, excess: Excess) -> Outcome {
  if @outcome() is :refused(own) { :refused(own) } else { :refused(:too_many_pins(excess)) }
}

fn Candidate.fullest(self) -> Size {
  claim (if @most is some(most) { result <= most }) and result <= @outcome().panel_count()
  claim if @most is none { result == @outcome().panel_count() }
  claim every other: Outcome {
    if can_hold(self, other) { other.panel_count() <= result }
  }

  size = @outcome().layout()?.panels.size else 0
  if @most is some(most) and most < size {
    @counts(most).max() else panic("the pins alone are within the limit")
  } else {
    size
  }
}

// Each number of panels that the face could hold, as far as `ceiling`.
fn Candidate.counts(self, ceiling: Size) -> List<Size> {
  claim every count in result {
    (if @most is some(most) { count <= most }) and count <= @outcome().panel_count()
  }

  claim every other: Outcome {
    if can_hold(self, other) and other.panel_count() <= ceiling { result.has(other.panel_count()) }
  }

  layout = @outcome().layout() else return [0]
  runs = in_runs(layout.roof.hardware, layout.panels)
  most = min(min(ceiling, @most else ceiling), layout.panels.size)
  parts = runs.map(run => counts_on(layout.roof, run))
  prove is_sharing(parts, runs.map(run => run.size))
  prove every other: Layout {
    if is_choice(layout, other.panels) {
      is_sharing(parts, runs.map(run => count_in(run, other.panels)))
    }
  }

  totals_of(parts, most)
}

fn counts_on(roof: Roof, run: [Panel]) -> List<Size> {
  claim every count in 0..=run.size {
    if can_take(roof, run, count_in(run, roof.pins), count) { result.has(count) }
  }

  pins = count_in(run, roof.pins)
  up_to(run.size).filter(count => can_take(roof, run, pins, count))
}

// Panels can be added one at a time beside a pin. Without one, they have to make a long enough run.
pub fn can_take(roof: Roof, run: [Panel], pins: Size, count: Size) -> Bool {
  count == run.size
    or (if pins > 0 { count >= pins } else { count == 0 or count >= roof.hardware.shortest_run })
}

pub fn count_in(run: [Panel], panels: [Panel]) -> Size { run.count(panel => panels.has(panel)) }

// Whether they're some of the layout's panels, with a number from each run that it can take.
pub fn is_choice(full: Layout, chosen: [Panel]) -> Bool {
  (roof, runs) = (full.roof, in_runs(full.roof.hardware, full.panels))
  chosen.size <= full.panels.size
    and chosen.all(panel => full.panels.has(panel))
    and runs.sum(run => count_in(run, chosen)) == chosen.size
    and runs.all(run => can_take(roof, run, count_in(run, roof.pins), count_in(run, chosen)))
}

fn Candidate.holding(self, count: Size) -> Outcome {
  claim (result is :offered(_)) == has_a_layout(self)
  claim if result is :offered(placed) {
    placed.panels.size == count and @full is :offered(full) and is_part_of(placed, full)
  }

  claim if @most is none or count <= (@most else 0) { can_hold(self, result) }
  claim if count == @outcome().panel_count() { result == @outcome() }

  outcome = @outcome()
  if outcome is :offered(layout) and count != layout.panels.size {
    :offered(thinned(layout, count) else panic("the choice broke a rule"))
  } else {
    outcome
  }
}

fn thinned(layout: Layout, count: Size) -> Layout? {
  chosen = try choose(layout.roof, layout.panels, count)
  if chosen.size != count or not is_choice(layout, chosen) { return none }
  Layout.checked(layout.roof, chosen, layout.walkway)
}

// Whether the face has a layout, but the limits leave it none of that layout's panels.
pub fn is_left_empty(full: Outcome, placed: Outcome) -> Bool {
  placed is :offered(layout) and layout.panels.is_empty() and full.panel_count() > 0
}
