// What's drawn over the plan to help with editing, and isn't printed.
import ../drawing/frame { path_text, points_text }
import ../drawing/roof_art { Block }
import ../editing/gesture { grid }
import ../editing/painting { stamp }
import ../editing/targets { Target }
import ../fitter/refusals { clashing_pins }
import ../job/shade { stroke }
import ../rules/geometry { Point }
import ./editor

pub view Spares() {
  for index, panel in editor.spares key index {
    <Block class="spare" area={editor.roof.hardware.rect(panel)}/>
  }
}

// With no layout there are no panels, so each pin is drawn as an empty frame.
pub view Pins(unit: F64) {
  hardware = editor.roof.hardware
  clashing = clashing_pins(editor.roof).map(((pin, _)) => pin)

  for index, pin in editor.roof.pins key index {
    area = hardware.rect(pin)
    if editor.outcome is :refused(_) {
      <Block class="waiting" class.clashing={clashing.has(pin)} area={area}/>
    }
    <g
      class="pin"
      transform="translate({area.center().x} {-area.center().y}) scale({unit}) rotate(35)"
    >
      <circle r="14"/>
      <path d="M-4 -8H4L3 -2L6 2H1L0 10L-1 2H-6L-3 -2Z"/>
    </g>
  }
  if editor.gesture is some(it) and it.refused is some(:clash(panel, _)) {
    <Block class="waiting clashing" area={hardware.rect(panel)}/>
  }
}

pub view Corners(unit: F64) {
  for index, corner in editor.face.outline.corners key index {
    <circle class="corner" cx={corner.at.x} cy={-corner.at.y} r={6.0 * unit}/>
  }
}

pub view Highlight(target: Target, unit: F64) {
  match target {
    :mark(name) => if editor.face.mark(name) is some(mark) {
      <Block class="highlight" area={mark.bounds().grown(2)}/>
    }
    :panel(panel) => <Block class="highlight" area={editor.roof.hardware.rect(panel)}/>
    :corner(index) => if editor.face.outline.corners.get(index) is some(corner) {
      <circle class="highlight" cx={corner.at.x} cy={-corner.at.y} r={10.0 * unit}/>
    }
    :edge(index) => if editor.roof.edges.get(index) is some(edge) {
      <polyline class="highlight" points={points_text([edge.segment.from, edge.segment.to])}/>
    }
  }
}

// What a click here would paint or rub out.
pub view Footprint(point: Point) {
  match editor.tool {
    :paint(:shade) | :erase => <path class="footprint" d={path_text(stroke(point, point))}/>
    :paint(kind) => <Block class="footprint" area={stamp(editor.roof, kind, point.snapped(grid))}/>
    :select | :pin => {}
  }
}

// Where Enter would use the tool.
pub view Aim(unit: F64) {
  <Footprint point={editor.aim}/>
  <path
    class="highlight"
    transform="translate({editor.aim.x} {-editor.aim.y}) scale({unit})"
    d="M-14 0H14M0 -14V14"
  />
}
