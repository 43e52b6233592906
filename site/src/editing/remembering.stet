// What a face remembers when a panel of its full layout is pinned where it stands.
import ../fitter/fit { fit, fresh_count }
import ../fitter/rows { Style }
import ../limits/placement { Limits }
import ../rules/roof { Arrangement, Roof }
import ../rules/settings { Panel }

// With the pin, a fresh search may find a fuller layout from which fewer can be placed, as when the
// pin stands alone and there's one panel left to place. Only then does the layout that was shown
// get a head start, of just enough to stay. That's saved, so a later change of limit moves nothing.
pub fn to_remember(
  pinned: Roof,
  style: Style,
  shown: Arrangement,
  limits: Limits?,
  panel: Panel,
) -> Arrangement {
  claim result.panels == shown.panels and result.walkway == shown.walkway
  claim limits is not none or result == shown
  claim if shown.head_start == 0 and limits is some(it) and it.is_placed(panel) {
    is_safe(Roof { ..pinned, remembered: result }, style, it)
  }

  limited = limits else return shown
  if not limited.is_placed(panel) { return shown }
  refit = fit(Roof { ..pinned, remembered: shown }, style)
  if limited.refitted(refit).panel_count() >= limited.sale.panel_count() { return shown }
  Arrangement { ..shown, head_start: refit.panel_count() + 1 - shown.panels.size }
}

// Either the whole roof has as many as before, or no fresh search beats what's remembered.
pub spec fn is_safe(pinned: Roof, style: Style, limits: Limits) -> Bool {
  opaque

  it = pinned.remembered else return false
  fresh_count(Roof { ..pinned, remembered: none }, style) < it.panels.size + it.head_start
    or limits.refitted(fit(pinned, style)).panel_count() >= limits.sale.panel_count()
}
