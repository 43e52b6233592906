// A tab for each face of the roof, and the total for them all.
import icons { Icon }
import widgets/menus
import widgets/tabs
import ../drawing/frame { points_text, view_box }
import ../job/starters { Shape }
import ../words/sentences { kilowatts }
import ./totals
import ./workspace

pub view FaceBar() {
  live indexes = List.filled_by(workspace.job.faces.size, index => index)

  <div class="faces">
    <tabs.Tabs
      id="faces"
      aria-label="Roof faces"
      items={@indexes}
      selected={Int(workspace.face_index)}
      on.select={workspace.show_face(value)}
    >
      view label(index) { "{workspace.job.faces.get(index)?.name else ""}" }
    </tabs.Tabs>
    if workspace.job.faces.size > 1 { <Order/> }
    <AddFace/>
    <p class="job-total">
      <span class="muted">"Whole roof: "</span>
      "{totals.tally.panels.with_noun("panel", "panels")}, {kilowatts(totals.tally.watts)}"
    </p>
  </div>
}

view Order() {
  <div class="order" role="group" aria-label="Order of faces">
    <button
      class="ghost small icon"
      aria-label="Move this face earlier"
      data-tip="Move this face earlier. The first face is filled first."
      disabled={workspace.face_index == 0}
      on.click={workspace.move_face(-1)}
    >
      <Icon name={icons.arrow_left}/>
    </button>
    <button
      class="ghost small icon"
      aria-label="Move this face later"
      data-tip="Move this face later"
      disabled={workspace.face_index == workspace.job.faces.size - 1}
      on.click={workspace.move_face(1)}
    >
      <Icon name={icons.arrow_right}/>
    </button>
  </div>
}

view AddFace() {
  fn add(shape: Shape) {
    workspace.change(job => job.add_face(shape.outline()))
    workspace.show_face(workspace.job.faces.size - 1)
  }

  <menus.Menu class="ghost small">
    view label() { <Icon name={icons.plus}/>"Add a face" }
    for shape in Shape.all {
      <menus.MenuItem on.click={add(shape)}>
        <svg class="shape" viewBox={view_box(shape.outline().bounds())} aria-hidden="true">
          <polygon points={points_text(shape.outline().corners.map(corner => corner.at))}/>
        </svg>
        {shape.label}
      </menus.MenuItem>
    }
  </menus.Menu>
}
