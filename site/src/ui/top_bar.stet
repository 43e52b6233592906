import icons { Icon }
import ./editor
import ./help { HelpButton }
import ./job_files { JobButtons }
import ./workspace

pub view TopBar(edit shows_sheets: Bool) {
  fn show_sheets() {
    // A drag can't end once the plan has gone, and its layout isn't that of the saved face.
    editor.cancel()

    // Delete would otherwise remove something that can't be seen to be selected.
    editor.select(none)
    @shows_sheets = true
  }

  <header class="top">
    <h1><Icon name={icons.sun}/>"Solar Roof Fitter"</h1>
    <div class="segmented" role="group" aria-label="View">
      <button aria-pressed={not @shows_sheets} on.click={@shows_sheets = false}>
        <Icon name={icons.paintbrush}/>"Paint and fit"
      </button>
      <button aria-pressed={@shows_sheets} on.click={show_sheets()}>
        <Icon name={icons.ruler}/>"Permit sheets"
      </button>
    </div>
    <div class="files"><JobButtons/></div>
    <button
      class="ghost icon"
      aria-label="Undo"
      data-tip="Undo"
      disabled={not workspace.can_undo}
      on.click={workspace.step_back()}
    >
      <Icon name={icons.undo_2}/>
    </button>
    <button
      class="ghost icon"
      aria-label="Redo"
      data-tip="Redo"
      disabled={not workspace.can_redo}
      on.click={workspace.step_forward()}
    >
      <Icon name={icons.redo_2}/>
    </button>
    <HelpButton/>
  </header>
}
