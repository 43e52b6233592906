import icons { Icon }
import widgets/dialog
import widgets/shortcuts
import ./keys

pub view HelpButton() {
  var is_open = false

  <button class="ghost icon" aria-label="Help" data-tip="Help" on.click={@is_open = true}>
    <Icon name={icons.info}/>
  </button>
  if @is_open {
    <dialog.Dialog class="help" aria-label="How it works" on.close={@is_open = false}>
      <div class="halves"><Steps/><Keys/></div>
      <button class="primary" on.click={@is_open = false}>"Close"</button>
    </dialog.Dialog>
  }
}

view Steps() {
  <section>
    <h2>"How it works"</h2>
    <p>
      <strong>"Shape each face. "</strong>
      "Drag its edges and corners, or type its size. Click an edge to say what kind it is, or to "
      "add a corner. Measure along the slope."
    </p>
    <p>
      <strong>"Paint what's in the way. "</strong>
      "The town's clearances grow round it in yellow. Click anything to type exactly where it is."
    </p>
    <p>
      <strong>"Pick a layout. "</strong>
      "Each has a green walkway that keeps its full width from the lowest eave to the highest "
      "ridge. It may cross shade and clearances, but never a panel, vent, chimney or skylight."
    </p>
    <p>
      <strong>"Pin what you like. "</strong>"The other panels are fitted round the pinned ones."
    </p>
    <p>
      <strong>"Match what was sold. "</strong>
      "Type the panels sold, or the most for a face, and move the best face first. Faint outlines "
      "are spare places. Pin one to use it."
    </p>
  </section>
}

view Keys() {
  <section>
    <h2>"Keys"</h2>
    <shortcuts.Sheet commands={keys.commands}/>
    <p class="muted">
      "On the plan, Enter selects the next thing, or uses the tool at the cross. The arrows nudge "
      "what's selected, or else the cross, by a foot with Shift."
    </p>
  </section>
}
