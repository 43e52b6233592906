// What the face holds, or why it holds nothing.
import icons { Icon }
import ../fitter/refusals { Refusal, clashing_pins }
import ../rules/layout { Layout }
import ../rules/rails { tally_of }
import ../words/sentences { about_refusal, about_walkway, kilowatts, rail_feet }
import ./editor

pub view Summary() {
  <section class="summary" aria-label="This face" aria-live="polite">
    match editor.outcome {
      :offered(layout) => <Figures layout={layout}/>
      :refused(refusal) => <Refused refusal={refusal}/>
    }
    if not editor.face.pins.is_empty() { <PinControls/> }
  </section>
}

view Figures(layout: Layout) {
  tally = tally_of([layout])

  <p class="headline">
    <strong>{tally.panels.with_noun("panel", "panels")}</strong> " "
    <span>{kilowatts(tally.watts)}</span>
  </p>
  <p class="muted">
    if tally.panels == 0 and editor.is_held_back {
      "No panels on this face"
    } else if tally.panels == 0 {
      "There's no room for a run of panels."
    } else {
      "on {tally.rails.with_noun("rail", "rails")}, {rail_feet(tally.rail_inches)} in all"
    }
  </p>
  <p class="verdict passed"><Icon name={icons.footprints}/>{about_walkway(layout)}</p>
}

view Refused(refusal: Refusal) {
  <p class="headline"><strong>"No layout"</strong></p>
  <p class="verdict failed">
    <Icon name={icons.triangle_alert}/>{about_refusal(refusal, editor.roof.clearances.walkway)}
  </p>
}

view PinControls() {
  live clashing = clashing_pins(editor.roof).map(((pin, _)) => pin)

  if not @clashing.is_empty() {
    <button on.click={editor.unpin(@clashing)}>
      "Unpin the {@clashing.size.with_noun("panel", "panels")} in red"
    </button>
  }
  <p class="pinned">
    <span class="muted">
      {editor.face.pins.size.with_noun("panel is pinned", "panels are pinned")}
    </span>
    <button class="link" on.click={editor.unpin(editor.face.pins)}>"Unpin all"</button>
  </p>
}
