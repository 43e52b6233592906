// Exact measurements for whatever is selected, or else for the face itself.
import ../rules/geometry { Point, Rect }
import ../rules/marks { Mark }
import ../rules/outline { EdgeKind }
import ../rules/settings { Panel }
import ./editor { apply }
import ./length_field { LengthField }
import ./limit_field { LimitField }
import ./workspace

pub view Inspector() {
  <section class="inspector" tabindex="-1">
    match editor.selected {
      none => <FaceFields key={workspace.face_index}/>
      some(:mark(name)) => if editor.face.mark(name) is some(mark) {
        <MarkFields key={name} mark={mark}/>
      }
      some(:edge(index)) => <EdgeFields index={index}/>
      some(:corner(index)) => <CornerFields key={index} index={index}/>
      some(:panel(panel)) => <PanelFields panel={panel}/>
    }
  </section>
}

view FaceFields() {
  fn rename(name: Str) {
    if not name.is_blank() { workspace.change_face(face => face.name = name.trim()) }
  }

  fn remove() {
    editor.select(none)
    workspace.remove_face()
  }

  bounds = editor.roof.bounds

  <h2>"This face, {editor.face.outline.square_feet().with_commas()} sq ft"</h2>
  <LengthField
    label="Width"
    inches={bounds.width()}
    on.set={apply(draft => draft.resize(value, bounds.height()))}
  />
  <LengthField
    label="Up the slope"
    inches={bounds.height()}
    on.set={apply(draft => draft.resize(bounds.width(), value))}
  />
  <label>"Name" <input maxlength="24" value={editor.face.name} on.change={rename(value)}/></label>
  <label>
    "Most on this face"
    <LimitField
      value={editor.face.most}
      on.change={workspace.change_face(face => face.most = value)}
    />
  </label>
  <button disabled={workspace.job.faces.size == 1} on.click={remove()}>"Remove face"</button>
}

view MarkFields(mark: Mark) {
  fn resize(area: Rect) { apply(draft => draft.set_parts(mark.name(), [area])) }

  was = mark.bounds()

  <Heading title={mark.name()}/>
  <Position at={Point(was.left, was.bottom)}/>
  if mark.kind != :shade {
    <LengthField
      label="Width"
      inches={was.width()}
      unit={:inch}
      on.set={resize(Rect { ..was, right: was.left + value })}
    />
    <LengthField
      label="Up the slope"
      inches={was.height()}
      unit={:inch}
      on.set={resize(Rect { ..was, top: was.bottom + value })}
    />
  }
  <button on.click={apply(draft => draft.remove_selected())}>"Remove"</button>
}

view EdgeFields(index: Size) {
  edge = editor.roof.edges.get(index) else return

  <Heading title="Edge"/>
  <label>
    "Kind"
    <select value={edge.kind} on.change={apply(draft => draft.set_edge_kind(index, value))}>
      for kind in EdgeKind.all { <option value={kind.name}>{kind.label}</option> }
    </select>
  </label>
  <button on.click={apply(draft => draft.split_edge(index))}>"Add a corner"</button>
}

view CornerFields(index: Size) {
  corner = editor.face.outline.corners.get(index) else return

  <Heading title="Corner"/>
  <Position at={corner.at}/>
  <button on.click={apply(draft => draft.remove_selected())}>"Remove"</button>
}

view PanelFields(panel: Panel) {
  <Heading title="{panel.orientation.label} panel"/>
  <Position at={panel.at}/>
  <button on.click={apply(draft => draft.toggle_selected_pin(editor.roof))}>
    if editor.face.pins.has(panel) { "Unpin" } else { "Pin here" }
  </button>
  <button on.click={apply(draft => draft.turn_selected(editor.roof))}>"Turn"</button>
}

view Heading(title: Str) {
  <header>
    <h2>{title}</h2><button class="link" on.click={editor.select(none)}>"Done"</button>
  </header>
}

// Positions are measured from the face's leftmost and lowest points, as they are on the sheet.
view Position(at: Point) {
  fn move_by(offset: Point) { apply(draft => draft.move_selected(editor.roof, offset)) }

  (x, y) = (at.x - editor.roof.bounds.left, at.y - editor.roof.bounds.bottom)

  <LengthField label="From the left" inches={x} on.set={move_by(Point(value - x, 0))}/>
  <LengthField label="From the bottom" inches={y} on.set={move_by(Point(0, value - y))}/>
}
