// Proves that pinning a panel where it stands never lowers the count, whatever is pinned already.
import ../fitter/fit { fit }
import ../fitter/rows { Style }
import ../fitter/tidiness { is_tidy }
import ../job/job { Face, Job }
import ../rules/layout { Layout, keeps_the_rules }
import ../rules/roof { Roof }
import ../rules/settings { Panel }
import ./draft { Draft }

// A move that ends where it began pins a panel too. The second fit is given nothing but what's
// saved, so a reload gives the same.
pub fn pinning_loses_no_panel(job: Job, face: Face, panel: Panel, is_a_move: Bool) -> Bool {
  claim result

  roof = job.roof(face)
  :offered(layout) = fit(roof, face.style) else return true
  if not layout.panels.has(panel) { return true }

  // A pin that's refused changes nothing.
  var draft = Draft { face, shown: layout.arrangement(), limits: none }
  draft.pin(roof, panel, instead_of: if is_a_move { panel } else { none }) catch _ { return true }
  pinned = job.roof(draft.face)
  prove pinned == Roof { ..roof, pins: pinned.pins, remembered: pinned.remembered }
  proof pins_break_no_rule(layout, pinned)
  proof pins_spoil_no_tidiness(roof, pinned, face.style, layout.panels)
  fit(pinned, draft.face.style).panel_count() >= layout.panels.size
}

proof fn pins_break_no_rule(layout: Layout, pinned: Roof) {
  require pinned == Roof { ..layout.roof, pins: pinned.pins, remembered: pinned.remembered }
  require every pin in pinned.pins { layout.panels.has(pin) }

  claim keeps_the_rules(pinned, layout.panels, layout.walkway)
}

proof fn pins_spoil_no_tidiness(roof: Roof, pinned: Roof, style: Style, panels: [Panel]) {
  require is_tidy(roof, style, panels) and pinned.hardware == roof.hardware
  require every pin in roof.pins { pinned.pins.has(pin) }

  claim is_tidy(pinned, style, panels)
}
