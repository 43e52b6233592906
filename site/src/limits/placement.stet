// Holds each face's full layout to the job's limits. What comes out is what's drawn and counted.
import ../fitter/outcome { Outcome }
import ../fitter/refusals { Excess }
import ../job/job { Job, Sold }
import ../rules/settings { Panel }
import ./candidate { Candidate, can_hold, excess_on_face, has_a_layout, is_part_of }
import ./shares { is_sharing, share_out }

// All that decides which panels are placed. The faces are in the job's order.
pub data Sale { faces: List<Candidate>, sold: Sold? }

// The limits as they bear on the pins of the face at `index`.
pub data Limits { sale: Sale, index: Size } where index < sale.faces.size

pub spec fn is_allowed(sale: Sale, placed: [Outcome]) -> Bool {
  placed.size == sale.faces.size
    and (every i, face in sale.faces { can_hold(face, placed[i]) })
    and (if sale.sold is some(sold) { placed.sum(it => it.panel_count()) <= sold })
}

pub spec fn is_overpinned(sale: Sale) -> Bool {
  sale.sold is some(sold) and pins_that_count(sale) > sold
}

pub spec fn pins_that_count(sale: Sale) -> Int {
  sale.faces.sum(face => if face.full is :offered(layout) and has_a_layout(face) {
    layout.roof.pins.size
  } else {
    0
  })
}

// `full` has the fit of each of the job's faces.
pub fn Sale.new(job: Job, full: [Outcome]) -> Sale {
  require full.size == job.faces.size
  claim result.sold == job.sold and result.faces.size == full.size
  claim every i, face in result.faces { face.full == full[i] and face.most == job.faces[i].most }

  faces = List.filled_by(full.size, at => Candidate { full: full[at], most: job.faces[at].most })
  Sale { faces, sold: job.sold }
}

pub fn Sale.place(self) -> List<Outcome> {
  claim result.size == @faces.size
  claim if @sold is some(sold) { result.sum(it => it.panel_count()) <= sold }
  claim every i, face in @faces {
    if face.most is some(most) { result[i].panel_count() <= most }
  }

  // No limit moves a panel or the walkway. Like any Layout, each has all of its roof's pins.
  claim every i, face in @faces {
    if result[i] is :offered(placed) { face.full is :offered(full) and is_part_of(placed, full) }
  }

  // A face loses its layout just when the pins pass a limit.
  claim every i, face in @faces {
    (result[i] is :offered(_)) == (has_a_layout(face) and not is_overpinned(self))
  }

  claim every i, face in @faces {
    if @sold is none and face.most is none { result[i] == face.full }
  }

  // No other way to keep within the limits has more panels.
  claim if not is_overpinned(self) {
    is_allowed(self, result)
      and (every other: List<Outcome> {
        if is_allowed(self, other) {
          other.sum(it => it.panel_count()) <= result.sum(it => it.panel_count())
        }
      })
  }

  if @excess(0) is some(excess) { return @faces.map(face => face.withdrawn(excess)) }
  counts = @counts()
  List.filled_by(@faces.size, index => @faces[index].holding(counts[index]))
}

pub fn Sale.panel_count(self) -> Int { @place().sum(outcome => outcome.panel_count()) }

// Whether the pins, with so many more, would be more than were sold.
fn Sale.excess(self, more: Size) -> Excess? {
  (sold, pins) = (try @sold, @faces.sum(face => face.pin_count()) + more)
  if pins > sold { :over_sold(pins, sold) } else { none }
}

// It's none if no limit bears on that face.
pub fn Sale.limits_on(self, index: Size) -> Limits? {
  if @sold is none and @faces[index].most is none { none } else { Limits { sale: self, index } }
}

// The sale once the face has another full layout.
pub fn Limits.refitted(self, full: Outcome) -> Sale {
  var sale = copy @sale
  sale.faces[@index].full = full
  sale
}

pub fn Limits.is_placed(self, panel: Panel) -> Bool {
  @sale.place()[@index] is :offered(layout) and layout.panels.has(panel)
}

// Whether a new pin, which would bring the face's to `pins`, would pass a limit.
pub fn Limits.excess_with(self, pins: Size) -> Excess? {
  spec own = @sale.faces[@index]
  spec on_the_roof = pins_that_count(@sale) + (if has_a_layout(own) { 1 } else { 0 })

  claim (result is none)
    == ((if own.most is some(most) { pins <= most })
      and (if @sale.sold is some(sold) { on_the_roof <= sold }))

  face = @sale.faces[@index]
  if excess_on_face(pins, face.most) is some(excess) { return excess }
  @sale.excess(if face.outcome() is :offered(_) { 1 } else { 0 })
}

// How many panels each face gets.
fn Sale.counts(self) -> List<Size> {
  claim result.size == @faces.size
  claim if @sold is some(sold) { result.sum() <= sold }
  claim every i, face in @faces {
    (if face.most is some(most) { result[i] <= most }) and result[i] <= face.outcome().panel_count()
  }

  claim every other: List<Outcome> {
    if is_allowed(self, other) { other.sum(it => it.panel_count()) <= result.sum() }
  }

  sold = @sold else return @faces.map(face => face.fullest())
  parts = @faces.map(face => face.counts(sold))
  prove every other: List<Outcome> {
    if is_allowed(self, other) { is_sharing(parts, other.map(it => it.panel_count())) }
  }

  share_out(parts, sold)
}

// Whether the face has a layout, but the limits leave it none of that layout's panels.
pub fn is_left_empty(full: Outcome, placed: Outcome) -> Bool {
  placed is :offered(layout) and layout.panels.is_empty() and full.panel_count() > 0
}
