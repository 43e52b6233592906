// The fit of every face, the panels that are placed from them, and what those come to together.
import ../fitter/fit { fit }
import ../limits/placement { Sale, is_left_empty }
import ../rules/rails { tally_of }
import ./editor
import ./workspace

// These are apart from the face that's being edited, so that a drag doesn't refit them.
live other_faces = workspace.job.faces[..workspace.face_index].list()
  + workspace.job.faces[workspace.face_index + 1..].list()

live other_roofs = @other_faces.map(face => (workspace.job.roof(face), face.style))
live other_outcomes = @other_roofs.map(((roof, style)) => fit(roof, style))

// In the order of the job's faces.
live full = @other_outcomes[..workspace.face_index].list()
  + [editor.full]
  + @other_outcomes[workspace.face_index..].list()

pub live sale = Sale(workspace.job, @full)
pub live outcomes = @sale.place()

// The faces that get a sheet, which are all but those that the limits leave empty.
pub live printed = List
  .filled_by(@full.size, index => index)
  .filter(index => not is_left_empty(@full[index], @outcomes[index]))

pub live tally = tally_of(@outcomes.filter_map(outcome => outcome.layout()))
