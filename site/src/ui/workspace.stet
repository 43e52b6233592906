// The job that's open, as it's saved in the browser, and its history.
import storage
import extra/undo
import widgets/toasts
import ../job/job { Face, Job }
import ../job/starters { sample_job }

// Undo goes back to the face where the change was made, so that it can be seen.
type Step { job: Job, face_index: Size }

var history = undo.History<Step>.new(max_steps: 200)
var chosen_index: Size = 0

// Undoing past another tab's change would erase that change.
live store = storage.slot("job", sample_job(), on.outside_change: @history.clear())

pub live job = @store.value
pub live face_index: Size = min(@chosen_index, @job.faces.size - 1)
pub live face = @job.faces[@face_index]
pub live roof = @job.roof(@face)
pub live is_unreadable = @store.is_unreadable
pub live can_undo = @history.can_undo()
pub live can_redo = @history.can_redo()

pub fn show_face(index: Size) { @chosen_index = index }

// No change that's made this way may touch a pin. app.stet claims that of every caller.
pub fn change(make_change: fn(edit Job)) {
  var changed = copy @job
  make_change(edit changed)
  amend(@job, changed)
}

pub fn change_face(make_change: fn(edit Face)) {
  change(it => make_change(edit it.faces[@face_index]))
}

// This is for the editor, which may change the face's pins.
pub fn set_face(edited: Face) {
  var changed = copy @job
  changed.faces[@face_index] = edited
  save(@job, changed)
}

pub fn remove_face() {
  var changed = copy @job
  changed.faces.remove(@face_index)
  save(@job, changed)
}

pub fn open(next: Job) {
  save(@job, next)
  @chosen_index = 0
}

fn amend(was: Job, now: Job) { save(was, now) }

// Makes one step of the history, unless it changes nothing.
fn save(was: Job, now: Job) {
  if now == was { return }
  step = Step { job: was, face_index: @face_index }
  if write(was, now) { @history.record(step) }
}

// A tab can miss another's change, as when it's frozen. It then takes that in, and drops its own.
fn write(was: Job, now: Job) -> Bool {
  is_written = @store.change(saved => {
    if saved != was { return false }
    saved = now
    true
  })

  if not is_written {
    @history.clear()
    toasts.show(
      "Another tab had changed the job, so that wasn't done. Try it again.",
      kind: :warning,
    )
  }

  is_written
}

pub fn step_back() {
  var step = Step { job: @job, face_index: @face_index }
  if @history.undo(edit step) { restore(step) }
}

pub fn step_forward() {
  var step = Step { job: @job, face_index: @face_index }
  if @history.redo(edit step) { restore(step) }
}

fn restore(step: Step) {
  if write(@job, step.job) { @chosen_index = step.face_index }
}
