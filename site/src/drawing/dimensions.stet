// The measurements that are written round a face.
import ../rules/outline { Edge }
import ../words/lengths { feet_and_inches }

// An edge's kind and length, along its outer side. A short edge has room for less.
pub view EdgeLabel(edge: Edge, unit: F64) {
  (from, to) = (edge.segment.from, edge.segment.to)
  (across, down) = (F64(to.x - from.x), F64(from.y - to.y))
  length = (across * across + down * down).sqrt()
  inches = feet_and_inches(length.round().to_int_clamped(0, 9999))

  // Text that would be upside down is turned over, which puts the outside above it.
  is_turned = across < 0.0
  angle = down.atan2(across).to_degrees() + (if is_turned { 180.0 } else { 0.0 })
  (x, y) = (F64(from.x + to.x) / 2.0, F64(from.y + to.y) / -2.0)

  if length / unit > 40.0 {
    <text
      class="edge-label"
      transform="translate({x} {y}) rotate({angle}) scale({unit})"
      y={if is_turned { -16 } else { 17 }}
    >
      if length / unit > 110.0 { "{edge.kind.label} {inches}" } else { "{inches}" }
    </text>
  }
}
