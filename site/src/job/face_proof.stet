// Proves that a face's layout is on the face that the clerk drew, and not outside it or in a notch.
import ../rules/inside_proof {
  Spot, clear_means_kept_out, is_inside, is_kept_out, is_on_face, is_wholly_on_face,
}
import ../rules/layout { Layout }
import ../rules/settings { Panel }
import ./job { Face, Job }

pub proof fn panels_and_their_rails_are_on_the_face(
  job: Job,
  face: Face,
  layout: Layout,
  panel: Panel,
  spot: Spot,
) {
  require layout.roof == job.roof(face) and layout.panels.has(panel)
  require is_inside(spot, job.hardware.footprint(panel))

  claim is_on_face(spot, face.outline.corners)

  (roof, rect) = (layout.roof, job.hardware.footprint(panel))
  prove every edge in roof.edges { is_kept_out(edge.segment, rect) } by {
    clear_means_kept_out(rect, edge.segment, roof.clearances.from_edge(edge.kind))
  }

  is_wholly_on_face(face.outline.corners, roof.edges, rect, spot)
}

pub proof fn the_overhang_is_on_the_face(
  job: Job,
  face: Face,
  layout: Layout,
  panel: Panel,
  spot: Spot,
) {
  require layout.roof == job.roof(face) and layout.panels.has(panel)
  require is_inside(spot, job.hardware.rack(panel))

  claim is_on_face(spot, face.outline.corners)

  (roof, rect) = (layout.roof, job.hardware.rack(panel))
  prove every edge in roof.edges { is_kept_out(edge.segment, rect) } by {
    clear_means_kept_out(rect, edge.segment, roof.clearances.from_edge(edge.kind))
  }

  is_wholly_on_face(face.outline.corners, roof.edges, rect, spot)
}

pub proof fn the_walkway_is_on_the_face(job: Job, face: Face, layout: Layout, i: Int, spot: Spot) {
  require layout.roof == job.roof(face) and 1 <= i < layout.walkway.size
  require is_inside(spot, layout.roof.leg(layout.walkway[i - 1], layout.walkway[i]))

  claim is_on_face(spot, face.outline.corners)

  (roof, rect) = (layout.roof, layout.roof.leg(layout.walkway[i - 1], layout.walkway[i]))
  prove every edge in roof.edges { is_kept_out(edge.segment, rect) } by {
    clear_means_kept_out(rect, edge.segment, 0)
  }

  is_wholly_on_face(face.outline.corners, roof.edges, rect, spot)
}
