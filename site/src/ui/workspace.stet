// The job that's open, as it's saved in the browser, and its history.
import storage
import extra/undo
import widgets/toasts
import ../job/job { Face, Job }
import ../job/starters { sample_job }

var history = undo.History<Job>.new(max_steps: 200)
var chosen_index: Size = 0

// Undoing past another tab's change would erase that change.
live store = storage.slot("job", sample_job(), on.outside_change: @history.clear())

pub live job = @store.value
pub live face_index: Size = min(@chosen_index, @job.faces.size - 1)
pub live face = @job.faces[@face_index]
pub live roof = @job.roof(@face)
pub live is_unreadable = @store.is_unreadable
pub live can_undo = @history.can_undo()
pub live can_redo = @history.can_redo()

pub fn show_face(index: Size) { @chosen_index = index }

// No change that's made this way may touch a pin. app.stet claims that of every caller.
pub fn change(make_change: fn(edit Job)) {
  var changed = copy @job
  make_change(edit changed)
  amend(@job, changed)
}

pub fn change_face(make_change: fn(edit Face)) {
  change(it => make_change(edit it.faces[@face_index]))
}

// This is for the editor, which may change the face's pins.
pub fn set_face(edited: Face) {
  var changed = copy @job
  changed.faces[@face_index] = edited
  save(@job, changed)
}

// The face stays in sight. `step` is -1 for earlier, or 1 for later.
pub fn move_face(step: Int) {
  to = @face_index + step
  var changed = copy @job
  changed.move_face(@face_index, step)
  reorder(@job, changed)
  show_face(to)
}

pub fn remove_face() {
  var changed = copy @job
  changed.faces.remove(@face_index)
  save(@job, changed)
}

pub fn open(next: Job) {
  save(@job, next)
  @chosen_index = 0
}

fn amend(was: Job, now: Job) { save(was, now) }
fn reorder(was: Job, now: Job) { save(was, now) }

// Makes one step of the history, unless it changes nothing.
fn save(was: Job, now: Job) {
  if now == was { return }
  if write(was, now) { @history.record(was) }
}

// A tab can miss another's change, as when it's frozen. It then takes that in, and drops its own.
fn write(was: Job, now: Job) -> Bool {
  is_written = @store.change(saved => {
    if saved != was { return false }
    saved = now
    true
  })

  if not is_written {
    @history.clear()
    toasts.show(
      "Another tab had changed the job, so that wasn't done. Try it again.",
      kind: :warning,
    )
  }

  is_written
}

pub fn step_back() {
  var earlier = copy @job
  if @history.undo(edit earlier) { restore(@job, earlier) }
}

pub fn step_forward() {
  var later = copy @job
  if @history.redo(edit later) { restore(@job, later) }
}

// Goes to the first face that this changes, so that the change can be seen. If they've only changed
// places, it stays with the one that's shown.
fn restore(was: Job, now: Job) {
  shown = copy @face
  if not write(was, now) { return }
  if is_reordering(was.faces, now.faces) and now.faces.find(shown) is some(index) {
    return show_face(index)
  }

  for index, face in now.faces {
    if was.faces.get(index) != some(face) { return show_face(index) }
  }
}

fn is_reordering(was: [Face], now: [Face]) -> Bool {
  was != now
    and was.size == now.size
    and was.all(face => was.count(it => it == face) == now.count(it => it == face))
}
