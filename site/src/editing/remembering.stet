// What a face remembers when a panel of its full layout is pinned where it stands.
import ../fitter/fit { fit }
import ../fitter/rows { Style }
import ../limits/placement { Limits }
import ../rules/roof { Arrangement, Roof }
import ../rules/settings { Panel }

// With the pin, a fresh search may find a fuller layout from which fewer can be placed, as when the
// pin stands alone and there's one panel left to place. Only then does the layout that was shown
// get a head start, of just enough to stay. That's saved, so a later change of limit moves nothing.
pub fn to_remember(
  pinned: Roof,
  style: Style,
  shown: Arrangement,
  limits: Limits?,
  panel: Panel,
) -> Arrangement {
  claim result.panels == shown.panels and result.walkway == shown.walkway

  limited = limits else return shown
  if not limited.is_placed(panel) { return shown }
  refit = fit(Roof { ..pinned, remembered: shown }, style)
  if limited.refitted(refit).panel_count() >= limited.sale.panel_count() { return shown }
  Arrangement { ..shown, head_start: refit.panel_count() + 1 - shown.panels.size }
}
