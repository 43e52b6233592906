// The three ways to fill the face, side by side, to choose from.
import ../drawing/frame { path_text, points_text, view_box }
import ../fitter/fit { fit }
import ../fitter/outcome { Outcome }
import ../fitter/rows { Style }
import ../rules/rails { tally_of }
import ./editor
import ./workspace

pub view Offers() {
  <div class="offers" role="group" aria-label="Layouts">
    for style in Style.all { <Offer style={style}/> }
  </div>
}

view Offer(style: Style) {
  live is_chosen = workspace.face.style == style
  live outcome = if @is_chosen { editor.full } else { fit(workspace.roof, style) }

  <button
    class="plain offer offer-{style.name}"
    aria-pressed={@is_chosen}
    disabled={@outcome is :refused(_)}
    on.click={workspace.change_face(face => face.style = style)}
  >
    <Thumbnail outcome={@outcome}/>
    <strong>"{style.label} "</strong>
    <span class="muted">
      if @outcome is :offered(layout) {
        tally = tally_of([layout])
        "{tally.panels.with_noun("panel", "panels")}, {tally.rails.with_noun("rail", "rails")}"
      } else {
        "not offered"
      }
    </span>
    if editor.is_held_back and @outcome is :offered(_) { <span class="badge">" Full layout"</span> }
  </button>
}

view Thumbnail(outcome: Outcome) {
  roof = if outcome is :offered(layout) { layout.roof } else { workspace.roof }

  <svg viewBox={view_box(roof.bounds)} aria-hidden="true">
    <polygon points={points_text(roof.edges.map(edge => edge.segment.from))}/>
    if outcome is :offered(layout) {
      <path class="way" d={path_text(roof.legs(layout.walkway))}/>
      <path
        class="glass"
        d={path_text(layout.panels.map(panel => roof.hardware.rect(panel).grown(-2)))}
      />
    }
  </svg>
}
