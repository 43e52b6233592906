// Starting, opening and saving jobs. Each of these replaces the job as one step, which Undo
// reverses.
import browser
import icons { Icon }
import json
import uploads
import widgets/menus
import widgets/toasts
import ../job/job { Job }
import ../job/starters { blank_job, sample_job }
import ./editor
import ./workspace

pub view JobButtons() {
  <menus.Menu class="ghost">
    view label() { <Icon name={icons.file_plus}/>"New" }
    <menus.MenuItem on.click={start_blank()}>"Blank roof, same settings"</menus.MenuItem>
    <menus.MenuItem on.click={replace_job(sample_job())}>"Sample house"</menus.MenuItem>
  </menus.Menu>
  <uploads.FileButton
    class="ghost"
    accept=".json"
    multiple={false}
    on.files={for file in value { open_file(file) }}
  >
    <Icon name={icons.folder_open}/>"Open"
  </uploads.FileButton>
  <button class="ghost" on.click={save_file()}><Icon name={icons.download}/>"Save"</button>
}

// A clerk's next job is usually in the same town, with the same panels.
fn start_blank() {
  replace_job(Job { ..workspace.job, address: "", faces: blank_job().faces })
}

fn replace_job(next: Job) {
  if next != workspace.job { toasts.show("Undo brings back the job that was here.") }
  workspace.open(next)
  editor.select(none)
}

action open_file(file: File) {
  queue if running

  text = await Files.read_text(file) else ""
  if json.try_decode<Job>(text) is some(opened) {
    replace_job(opened)
  } else {
    toasts.show("That file isn't a job that was saved from this page.", kind: :error)
  }
}

fn save_file() {
  address = workspace.job.address.trim()
  name = if address.is_empty() { "Roof" } else { address }
  Files.download(File([json.encode(workspace.job)], "{name}.json"))
}
