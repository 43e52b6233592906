// The picture of the face that's being worked on.
import ../drawing/dimensions { EdgeLabel }
import ../drawing/frame { Frame, view_box }
import ../drawing/roof_art { Deck, LayoutArt }
import ./costs { CostTags }
import ./workspace

pub view Plan() {
  live frame = Frame.around(workspace.face.outline.bounds())

  <svg id="plan" class="drawing" viewBox={view_box(@frame.area)} role="img" aria-label="Roof plan">
    <Deck roof={workspace.roof} number={0}/>
    if workspace.outcome is :offered(layout) { <LayoutArt layout={layout} unit={@frame.unit}/> }
    for index, edge in workspace.roof.edges key index {
      <EdgeLabel edge={edge} unit={@frame.unit}/>
    }
    <CostTags unit={@frame.unit}/>
  </svg>
}
