import ../rules/geometry { Rect }
import ../rules/helpers { gable, no_clearances, plain_hardware }
import ../rules/marks { MarkKind }
import ./job { Face, Job }

// It's 240 by 120 inches, with no clearances. So beside the walkway, it holds two rows of five
// panels, each 40 by 60 inches.
pub fn shed(marks: [(MarkKind, Rect)] = []) -> Job {
  var face = Face { name: "Shed", outline: gable(240, 120), style: :upright }
  for (kind, part) in marks { face.add_mark(kind, [part]) }
  Job { clearances: no_clearances, hardware: plain_hardware, faces: [face] }
}
