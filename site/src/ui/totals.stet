// The fit of every face, the panels that are placed from them, and what those come to together.
import ../fitter/fit { fit }
import ../limits/placement { Sale }
import ../rules/rails { tally_of }
import ./editor
import ./workspace

// These are apart from the face that's being edited, so that a drag doesn't refit them.
live other_faces = workspace.job.faces[..workspace.face_index].list()
  + workspace.job.faces[workspace.face_index + 1..].list()

live other_roofs = @other_faces.map(face => (workspace.job.roof(face), face.style))
live other_outcomes = @other_roofs.map(((roof, style)) => fit(roof, style))

// In the order of the job's faces.
live full = @other_outcomes[..workspace.face_index].list()
  + [editor.full]
  + @other_outcomes[workspace.face_index..].list()

pub live sale = Sale(workspace.job, @full)
pub live outcomes = @sale.place()
pub live tally = tally_of(@outcomes.filter_map(outcome => outcome.layout()))
