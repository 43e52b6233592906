import icons { Icon }
import ./job_files { JobButtons }
import ./workspace

pub view TopBar() {
  <header class="top">
    <h1><Icon name={icons.sun}/>"Solar Roof Fitter"</h1>
    <JobButtons/>
    <button
      class="ghost icon"
      aria-label="Undo"
      data-tip="Undo"
      disabled={not workspace.can_undo}
      on.click={workspace.step_back()}
    >
      <Icon name={icons.undo_2}/>
    </button>
    <button
      class="ghost icon"
      aria-label="Redo"
      data-tip="Redo"
      disabled={not workspace.can_redo}
      on.click={workspace.step_forward()}
    >
      <Icon name={icons.redo_2}/>
    </button>
  </header>
}
