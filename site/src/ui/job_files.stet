// Starting, opening and saving jobs. New and Open replace the job as one step, which Undo reverses.
import browser
import icons { Icon }
import json
import uploads
import widgets/dialog
import widgets/menus
import widgets/toasts
import ../job/job { Job }
import ../job/starters { blank_job, sample_job }
import ./editor
import ./workspace

pub type Replacement = blank | whole(Job)

// What the clerk is being asked about.
var waiting: Replacement? = none

// Undo can go back to any of these. A reload forgets them, so the page then asks.
var untouched_jobs: List<Job> = [sample_job()]
var last_saved: Job? = none

pub view JobButtons() {
  <menus.Menu class="ghost">
    view label() { <Icon name={icons.file_plus}/>"New" }
    <menus.MenuItem on.click={request(:blank)}>"Blank roof, same settings"</menus.MenuItem>
    <menus.MenuItem on.click={request(:whole(sample_job()))}>"Sample house"</menus.MenuItem>
  </menus.Menu>
  <uploads.FileButton
    class="ghost"
    accept=".json"
    multiple={false}
    on.files={for file in value { open_file(file) }}
  >
    <Icon name={icons.folder_open}/>"Open"
  </uploads.FileButton>
  <button class="ghost" on.click={save_file()}><Icon name={icons.download}/>"Save"</button>
  if @waiting is not none { <Question/> }
}

view Question() {
  <dialog.AlertDialog class="question" aria-label="Save this job first?" on.close={@waiting = none}>
    <h2>"Save this job first?"</h2>
    <p>"The browser keeps only one job, and this one may have work that isn't in a file."</p>
    <footer>
      <button class="primary" on.click={go_on(saves_first: true)}>
        "Save to a file and go on"
      </button>
      <button on.click={go_on(saves_first: false)}>"Go on without saving"</button>
      <button on.click={@waiting = none}>"Cancel"</button>
    </footer>
  </dialog.AlertDialog>
}

pub fn has_unsaved_work() -> Bool {
  not @untouched_jobs.has(workspace.job) and @last_saved != workspace.job
}

fn request(replacement: Replacement) {
  if has_unsaved_work() { @waiting = replacement } else { replace_job(replacement) }
}

pub fn end_question() -> Replacement? { @waiting.take() }

fn go_on(saves_first: Bool) {
  replacement = end_question() else return
  if saves_first { save_file() }
  replace_job(replacement)
}

fn replace_job(replacement: Replacement) {
  next = match replacement {
    // A clerk's next job is usually in the same town, with the same panels.
    :blank => Job { ..workspace.job, address: "", sold: none, faces: blank_job().faces }
    :whole(job) => job
  }

  if next != workspace.job { toasts.show("Undo brings back the job that was here.") }
  workspace.open(next)
  editor.select(none)
  if not @untouched_jobs.has(next) { @untouched_jobs.push(next) }
}

action open_file(file: File) {
  queue if running

  text = await Files.read_text(file) else ""
  if json.try_decode<Job>(text) is some(opened) {
    request(:whole(opened))
  } else {
    toasts.show("That file isn't a job that was saved from this page.", kind: :error)
  }
}

fn save_file() {
  address = workspace.job.address.trim()
  name = if address.is_empty() { "Roof" } else { address }
  Files.download(File([json.encode(workspace.job)], "{name}.json"))
  @last_saved = workspace.job
}
