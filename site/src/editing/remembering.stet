// What a face remembers when a panel of its full layout is pinned where it stands.
import ../fitter/fit { fit, fresh_count }
import ../fitter/rows { Style }
import ../limits/placement { Limits }
import ../rules/arrangement { Arrangement }
import ../rules/roof { Roof }
import ../rules/settings { Panel }

// It's the layout that was shown, with a head start only if the whole roof would otherwise get
// fewer.
pub fn to_remember(
  pinned: Roof,
  style: Style,
  shown: Arrangement,
  limits: Limits?,
  panel: Panel,
) -> Arrangement {
  claim result.panels == shown.panels and result.walkway == shown.walkway
  claim limits is not none or result == shown
  claim if shown.head_start == 0 and limits is some(it) and it.is_placed(panel) {
    keeps_layout_or_count(Roof { ..pinned, remembered: result }, style, it)
  }

  limited = limits else return shown
  if not limited.is_placed(panel) { return shown }
  refit = fit(Roof { ..pinned, remembered: shown }, style)
  if limited.refitted(refit).panel_count() >= limited.sale.panel_count() { return shown }
  shown.ahead_of(refit.panel_count())
}

// With the new pin, either the face keeps the layout that it remembers, since no fresh search beats
// that, or the whole roof has as many panels as before.
pub spec fn keeps_layout_or_count(pinned: Roof, style: Style, limits: Limits) -> Bool {
  opaque

  it = pinned.remembered else return false
  fresh_count(Roof { ..pinned, remembered: none }, style) < it.panels.size + it.head_start
    or limits.refitted(fit(pinned, style)).panel_count() >= limits.sale.panel_count()
}
