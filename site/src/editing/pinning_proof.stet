// Proves that pinning a panel where it stands never lowers the count, of the face's full layout or
// of the whole roof, whatever is pinned already.
import ../fitter/fit { fit }
import ../fitter/rows { Style }
import ../fitter/tidiness { is_tidy }
import ../job/job { Face, Job }
import ../limits/candidate { count_in, has_a_layout, is_choice }
import ../limits/placement { Limits, Sale, is_allowed, is_overpinned }
import ../rules/layout { Layout, keeps_the_rules }
import ../rules/roof { Roof }
import ../rules/runs { runs_among }
import ../rules/settings { Panel }
import ./draft { Draft }
import ./remembering { keeps_layout_or_count }

// A move that ends where it began pins a panel too. The second fit is given nothing but what's
// saved, so a reload gives the same.
pub fn pinning_loses_no_panel(
  job: Job,
  face: Face,
  limits: Limits?,
  panel: Panel,
  is_a_move: Bool,
) -> Bool {
  claim result

  roof = job.roof(face)
  :offered(layout) = fit(roof, face.style) else return true
  if not layout.panels.has(panel) { return true }

  // A pin that's refused changes nothing.
  var draft = Draft { face, shown: layout.arrangement(), limits }
  draft.pin(roof, panel, instead_of: if is_a_move { panel } else { none }) catch _ { return true }
  pinned = job.roof(draft.face)
  prove pinned == Roof { ..roof, pins: pinned.pins, remembered: pinned.remembered }
  proof pins_break_no_rule(layout, pinned)
  proof pins_spoil_no_tidiness(roof, pinned, face.style, layout.panels)
  fit(pinned, draft.face.style).panel_count() >= layout.panels.size
}

// The face is the sale's at `index`. The other faces and the limits may be anything.
pub fn pinning_costs_the_roof_no_panel(
  job: Job,
  face: Face,
  sale: Sale,
  index: Size,
  panel: Panel,
  is_a_move: Bool,
) -> Bool {
  require index < sale.faces.size
  claim result

  (roof, limits) = (job.roof(face), Limits { sale, index })
  :offered(layout) = fit(roof, face.style) else return true
  if sale.faces[index].full != :offered(layout) or not limits.is_placed(panel) { return true }

  var draft = Draft { face, shown: layout.arrangement(), limits: sale.limits_on(index) }
  draft.pin(roof, panel, instead_of: if is_a_move { panel } else { none }) catch _ { return true }
  pinned = job.roof(draft.face)
  prove pinned == Roof { ..roof, pins: pinned.pins, remembered: pinned.remembered }
  proof pins_break_no_rule(layout, pinned)
  proof pins_spoil_no_tidiness(roof, pinned, face.style, layout.panels)
  is_tidy(pinned, draft.face.style, layout.panels)
    and refitting_loses_none(limits, layout, pinned, draft.face.style, panel)
}

fn refitting_loses_none(
  limits: Limits,
  layout: Layout,
  pinned: Roof,
  style: Style,
  panel: Panel,
) -> Bool {
  proved require limits.sale.faces[limits.index].full == :offered(layout)
    and limits.is_placed(panel)
  proved require pinned.hardware == layout.roof.hardware
  proved require pinned.remembered is some(it)
    and it.panels == layout.panels
    and it.walkway == layout.walkway
  proved require limits.sale.limits_on(limits.index) is none
    or keeps_layout_or_count(pinned, style, limits)
  proved require keeps_the_rules(pinned, layout.panels, layout.walkway)
    and is_tidy(pinned, style, layout.panels)
  proved require pinned.pins.has(panel)
  proved require every pin in layout.roof.pins { pinned.pins.has(pin) }
  proved require every pin in pinned.pins { pin == panel or layout.roof.pins.has(pin) }
  proved require pinned.pins.size <= layout.roof.pins.size
    or (pinned.pins.size == layout.roof.pins.size + 1
      and limits.excess_with(pinned.pins.size) is none)
  claim result

  :offered(refit) = fit(pinned, style) else return false
  if limits.sale.limits_on(limits.index) is none { return more_room_loses_none(limits, refit) }
  if limits.refitted(:offered(refit)).panel_count() >= limits.sale.panel_count() { return true }
  prove refit.panels == layout.panels
  the_same_room_loses_none(limits, layout, refit)
}

fn more_room_loses_none(limits: Limits, refit: Layout) -> Bool {
  proved require limits.sale.sold is none and limits.sale.faces[limits.index].most is none
  proved require refit.panels.size >= limits.sale.faces[limits.index].full.panel_count()
  claim result

  var witness = limits.sale.place()
  witness[limits.index] = :offered(refit)
  after = limits.refitted(:offered(refit))
  prove is_allowed(after, witness)
  after.panel_count() >= limits.sale.panel_count()
}

// What was placed before is still allowed, so the most that's allowed is no less.
fn the_same_room_loses_none(limits: Limits, layout: Layout, refit: Layout) -> Bool {
  proved require limits.sale.faces[limits.index].full == :offered(layout)
  proved require refit.panels == layout.panels and refit.roof.hardware == layout.roof.hardware
  proved require every pin in layout.roof.pins { refit.roof.pins.has(pin) }
  proved require every pin in refit.roof.pins { limits.is_placed(pin) }
  proved require refit.roof.pins.size >= 1
  proved require refit.roof.pins.size <= layout.roof.pins.size
    or (refit.roof.pins.size == layout.roof.pins.size + 1
      and limits.excess_with(refit.roof.pins.size) is none)
  claim result

  (before, after) = (limits.sale.place(), limits.refitted(:offered(refit)))
  prove limits.is_placed(refit.roof.pins[0])
  :offered(placed) = before[limits.index] else return false
  proof pins_spoil_no_choice(layout, refit, placed)
  prove has_a_layout(after.faces[limits.index])
  prove not is_overpinned(after)
  prove is_allowed(after, before)
  after.panel_count() >= limits.sale.panel_count()
}

proof fn pins_spoil_no_choice(layout: Layout, refit: Layout, placed: Layout) {
  require refit.panels == layout.panels and refit.roof.hardware == layout.roof.hardware
  require every pin in layout.roof.pins { refit.roof.pins.has(pin) }
  require every pin in refit.roof.pins { placed.panels.has(pin) }

  claim if is_choice(layout, placed.panels) { is_choice(refit, placed.panels) }

  hardware = layout.roof.hardware
  prove every panels in runs_among(hardware, layout.panels).map(run => run.panels(hardware)) {
    count_in(panels, layout.roof.pins)
      <= count_in(panels, refit.roof.pins)
      <= count_in(panels, placed.panels)
  }
}

proof fn pins_break_no_rule(layout: Layout, pinned: Roof) {
  require pinned == Roof { ..layout.roof, pins: pinned.pins, remembered: pinned.remembered }
  require every pin in pinned.pins { layout.panels.has(pin) }

  claim keeps_the_rules(pinned, layout.panels, layout.walkway)
}

proof fn pins_spoil_no_tidiness(roof: Roof, pinned: Roof, style: Style, panels: [Panel]) {
  require is_tidy(roof, style, panels) and pinned.hardware == roof.hardware
  require every pin in roof.pins { pinned.pins.has(pin) }

  claim is_tidy(pinned, style, panels)
}
