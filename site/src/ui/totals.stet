// The fit of every face, and what they come to together.
import ../fitter/fit { fit }
import ../rules/rails { tally_of }
import ./editor
import ./workspace

// These are apart from the face that's being edited, so that a drag doesn't refit them.
live other_faces = workspace.job.faces[..workspace.face_index].list()
  + workspace.job.faces[workspace.face_index + 1..].list()

live other_roofs = @other_faces.map(face => (workspace.job.roof(face), face.style))
live other_outcomes = @other_roofs.map(((roof, style)) => fit(roof, style))

// In the order of the job's faces.
pub live outcomes = @other_outcomes[..workspace.face_index].list()
  + [editor.outcome]
  + @other_outcomes[workspace.face_index..].list()

pub live tally = tally_of(@outcomes.filter_map(outcome => outcome.layout()))
