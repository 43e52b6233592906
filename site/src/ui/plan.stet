// The picture of the face that's being worked on, and the pointer's part in editing it.
import browser
import ../drawing/dimensions { EdgeLabel }
import ../drawing/frame { Frame, view_box }
import ../drawing/roof_art { Deck, LayoutArt }
import ../editing/targets { target_at }
import ../rules/geometry { Point }
import ./costs { CostTags }
import ./editor
import ./keys
import ./overlays { Aim, Corners, Footprint, Highlight, Pins, Spares }
import ./workspace

pub view Plan() {
  // This follows the saved face, so that the picture holds still while an edge is dragged.
  live frame = Frame.around(workspace.face.outline.bounds())
  var pointer_id = 0
  var hover: (Point, Size)? = none
  live hovered = if editor.tool == :select
      and editor.gesture is none
      and @hover is some((point, slack)) {
    target_at(editor.roof, editor.panels, point, slack)
  } else {
    none
  }

  fn press(event: PointerEvent) {
    if event.button != 0 or (editor.gesture is not none and event.id != @pointer_id) { return }
    @pointer_id = event.id

    // A finger doesn't take the focus, and a field only hands over its entry when it loses that.
    if document.active_element is some(focused) { focused.blur() }
    await next_draw()
    editor.press_at(@frame.point_of(event), @frame.slack_of(event))
  }

  fn follow(event: PointerEvent) {
    @hover = (@frame.point_of(event), @frame.slack_of(event))
    if event.id == @pointer_id { editor.drag_to(@frame.point_of(event)) }
  }

  <svg
    id="plan"
    class="drawing"
    class.painting={editor.tool != :select}
    class.can-grab={@hovered is not none}
    viewBox={view_box(@frame.area)}
    role="application"
    aria-label="Roof plan"
    tabindex="0"
    on.pointerdown={await press(event)}
    on.pointermove={follow(event)}
    on.pointerup={if event.id == @pointer_id { editor.release() }}
    on.pointercancel={if event.id == @pointer_id { editor.cancel() }}
    on.keydown={keys.press_on_plan(event)}
    on.pointerleave={@hover = none}
  >
    <Deck roof={editor.roof} number={0}/>
    <Spares/>
    if editor.outcome is :offered(layout) { <LayoutArt layout={layout} unit={@frame.unit}/> }
    for index, edge in editor.roof.edges key index { <EdgeLabel edge={edge} unit={@frame.unit}/> }
    <Pins unit={@frame.unit}/>
    if editor.tool == :select { <Corners unit={@frame.unit}/> }
    if @hovered is some(target) {
      <g opacity="0.5"><Highlight target={target} unit={@frame.unit}/></g>
    }
    if editor.selected is some(target) { <Highlight target={target} unit={@frame.unit}/> }
    if editor.gesture is none and @hover is some((point, _)) { <Footprint point={point}/> }
    <CostTags unit={@frame.unit}/>
    if editor.tool != :select { <g class="aim"><Aim unit={@frame.unit}/></g> }
  </svg>
}
