// Proves that pinning a panel where it stands never lowers the count, whatever is pinned already.
import ../fitter/fit { fit }
import ../job/job { Face, Job }
import ../rules/settings { Panel }
import ./draft { Draft }

// The second fit is given nothing but what's saved, so a reload gives the same.
pub fn pinning_loses_no_panel(job: Job, face: Face, panel: Panel, instead_of: Panel?) -> Bool {
  claim result

  roof = job.roof(face)
  :offered(layout) = fit(roof, face.style) else return true
  if not layout.panels.has(panel) { return true }

  // A pin that's refused changes nothing.
  var draft = Draft { face }
  draft.pin(roof, panel, instead_of: instead_of) catch _ { return true }
  fit(job.roof(draft.face), draft.face.style).panel_count() >= layout.panels.size
}
