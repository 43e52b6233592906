// The measurements that are written round a face.
import ../rules/geometry { Rect }
import ../rules/outline { Edge }
import ../words/lengths { feet_and_inches }

// An edge's kind and length, along its outer side. A short edge has room for less.
pub view EdgeLabel(edge: Edge, unit: F64) {
  (from, to) = (edge.segment.from, edge.segment.to)
  (across, down) = (F64(to.x - from.x), F64(from.y - to.y))
  length = (across * across + down * down).sqrt()
  inches = feet_and_inches(length.round().to_int_clamped(0, 9999))

  // Text that would be upside down is turned over, which puts the outside above it.
  is_turned = to.x < from.x or (to.x == from.x and to.y < from.y)
  angle = down.atan2(across).to_degrees() + (if is_turned { 180.0 } else { 0.0 })
  (x, y) = (F64(from.x + to.x) / 2.0, F64(from.y + to.y) / -2.0)

  if length / unit > 40.0 {
    <text
      class="edge-label"
      transform="translate({x} {y}) rotate({angle}) scale({unit})"
      y={if is_turned { -16 } else { 17 }}
    >
      if length / unit > 110.0 { "{edge.kind.label} {inches}" } else { "{inches}" }
    </text>
  }
}

// Running dimensions below the face and to its left, to the sides of each of `areas`.
pub view Rulers(bounds: Rect, areas: [Rect], unit: F64) {
  xs = [bounds.left, bounds.right].list() + areas.map(it => it.left) + areas.map(it => it.right)
  ys = [bounds.bottom, bounds.top].list() + areas.map(it => it.bottom) + areas.map(it => it.top)
  (below, beside) = (F64(-bounds.bottom) + 40.0 * unit, F64(bounds.left) - 40.0 * unit)

  <g class="ruler across">
    <path d="M{bounds.left} {below}H{bounds.right}"/>
    for x in uncrowded(xs, unit) {
      <g transform="translate({x} {below}) scale({unit}) rotate(-90)">
        <Tick inches={x - bounds.left}/>
      </g>
    }
  </g>
  <g class="ruler up">
    <path d="M{beside} {-bounds.bottom}V{-bounds.top}"/>
    for y in uncrowded(ys, unit) {
      <g transform="translate({beside} {-y}) scale({unit})"><Tick inches={y - bounds.bottom}/></g>
    }
  </g>
}

view Tick(inches: Int) {
  <path d="M-6 0H12M-4 4L4 -4"/>
  <text x="-10">{feet_and_inches(inches)}</text>
}

// Leaves out any whose label would run into an earlier one's. The sheet's tables have them all.
fn uncrowded(places: [Int], unit: F64) -> List<Int> {
  var kept = List<Int>()
  for place in places {
    if kept.all(other => F64((place - other).abs()) >= 15.0 * unit) { kept.push(place) }
  }

  kept.sorted()
}
