// The layers of a roof's picture, which the plan and the printed sheet share.
import ../rules/geometry { Rect }
import ../rules/layout { Layout }
import ../rules/marks { Mark }
import ../rules/rails { rails_of }
import ../rules/roof { Roof }
import ./frame { path_text, points_text }

// Draw this once on the page. The style sheets use its patterns.
pub view Patterns() {
  <svg class="patterns" aria-hidden="true">
    <defs>
      <pattern id="shingles" width="24" height="12" patternUnits="userSpaceOnUse">
        <rect class="shingle" width="24" height="12"/>
        <path class="shingle-line" d="M0 0H24M0 6H24M0 12H24M6 0V6M18 6V12"/>
      </pattern>
      <linearGradient id="glass" x1="0" y1="0" x2="1" y2="1">
        <stop offset="0" stop-color="#3564ad"/>
        <stop offset="1" stop-color="#152c5b"/>
      </linearGradient>
    </defs>
  </svg>
}

pub view Block(area: Rect, ...rect) {
  <rect x={area.left} y={-area.top} width={area.width()} height={area.height()} .../>
}

// The roof with its keep-clear margins. No two pictures on the page may have the same `number`.
pub view Deck(roof: Roof, number: Int) {
  corners = points_text(roof.edges.map(edge => edge.segment.from))

  <clipPath id="face-{number}"><polygon points={corners}/></clipPath>
  <Hatching number={number}/>
  <polygon class="deck" points={corners}/>
  <g
    clip-path="url(#face-{number})"
    fill="url(#hatching-{number})"
    stroke="url(#hatching-{number})"
  >
    for index, edge in roof.edges key index {
      <polyline
        class="setback"
        points={points_text([edge.segment.from, edge.segment.to])}
        stroke-width={2 * roof.clearances.from_edge(edge.kind)}
      />
    }
    for mark in roof.marks if mark.kind.is_solid key mark.name() {
      <path
        class="margin"
        d={path_text(mark.parts.map(part => part.grown(roof.clearances.around(mark.kind))))}
      />
    }
  </g>
  for mark in roof.marks.sorted_by(it => it.kind.is_solid) key mark.name() {
    <MarkArt mark={mark}/>
  }
  <polygon class="border" points={corners}/>
}

// Each picture has its own, since a sheet stays light on a dark page.
view Hatching(number: Int) {
  <pattern
    id="hatching-{number}"
    width="5"
    height="5"
    patternUnits="userSpaceOnUse"
    patternTransform="rotate(45)"
  >
    <rect class="hatch" width="5" height="5"/>
    <rect class="hatch-line" width="1" height="5"/>
  </pattern>
}

view MarkArt(mark: Mark) {
  area = mark.bounds()
  inset = area.grown(-min(area.width(), area.height()) / 5)

  <g class="mark mark-{mark.kind.name}">
    <path d={path_text(mark.parts)}/>
    if mark.kind.is_solid {
      <Block class="inset" area={inset} rx={if mark.kind == :vent { 99 } else { 1 }}/>
    }
  </g>
}

pub view LayoutArt(layout: Layout, unit: F64) {
  rails = rails_of(layout)

  <WalkwayArt layout={layout} unit={unit}/>

  // The dashes are too pale to see on the shingles, and may stop short of a rail's end. So a solid
  // line goes below the panels, and shows where a rail sticks out.
  if layout.roof.hardware.overhang > 0 {
    <path class="bare-rails" d={rails.map(it => "M{it.from} {-it.y}H{it.to}").join("")}/>
  }
  for index, panel in layout.panels key index {
    area = layout.roof.hardware.rect(panel)
    <Block class="panel" area={area} rx="1"/>
    <path class="cells" d={cell_lines(area)}/>
  }
  for index, rail in rails key index {
    <line class="rail" x1={rail.from} x2={rail.to} y1={-rail.y} y2={-rail.y}/>
  }
}

view WalkwayArt(layout: Layout, unit: F64) {
  middles = layout.walkway.map(stop => layout.roof.square_at(stop).center())

  <path class="walkway" d={path_text(layout.roof.legs(layout.walkway))}/>
  <polyline class="footsteps" points={points_text(middles)}/>
  for index, middle in [middles[0], middles[middles.size - 1]] key index {
    <g class="walkway-width" transform="translate({middle.x} {-middle.y}) scale({unit})">
      <circle r="17"/>
      <text>"{layout.roof.clearances.walkway}\""</text>
    </g>
  }
}

// A panel's cells are drawn about eleven inches square.
fn cell_lines(area: Rect) -> Text {
  var lines = ""
  for x in divided(area.left, area.width()) { lines.add("M{x} {-area.bottom}V{-area.top}") }
  for y in divided(-area.top, area.height()) { lines.add("M{area.left} {y}H{area.right}") }
  lines
}

fn divided(start: Int, length: Int) -> List<Text> {
  count = max(length / 11, 1)
  List.filled_by(
    count - 1,
    index => (F64(start) + F64(length * (index + 1)) / F64(count)).to_fixed(1),
  )
}
